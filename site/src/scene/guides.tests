import test_tabs
import ../helpers/opening { open_act }
import ../helpers/reading { place }
import ../rules/act { Act }

with test_tabs

test "the dotted line is nearer in for a heavier pan" {
  // 483,750 is shared between the pan's 2,000 grams and the food's.
  (act, reach) = each((Act.sunny_side, 225.0), (Act.short_stack, 193.5))
  expect place(open_act(act), ".balance-line").x == reach
}
