import test_tabs
import ./helpers/logbooks { after_scores }
import ./helpers/opening { open_menu }

with test_tabs

test "random steps never break the page" {
  set_time_limit(2m)
  tab = open_menu()
  tab.run_random_steps(40)
}

test "random steps never break a shift" {
  set_time_limit(2m)
  tab = open_menu(book: after_scores(42, List.filled(8, 70)))
  tab.click("Go on with shift 42")
  tab.run_random_steps(40)
}
