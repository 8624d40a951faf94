import ../helpers/crossings { play }
import ./crossing { Crossing }
import ./verdict { Verdict, stars }

test parse_shift_number {
  "1"                    => 1
  "9999"                 => 9999
  " 042 "                => 42
  "0"                    => none
  "10000"                => none
  "4.5"                  => none
  "abc"                  => none
  ""                     => none
  "-7"                   => none
  "4 2"                  => none
  "1e3"                  => none
  "99999999999999999999" => none
}

fn turns(shift: ShiftNumber) -> List<Turn> {
  List.filled_by(guest_count, i => Turn { shift, number: i + 1 })
}

// Friends may be on different releases, so these mustn't change.
test "shift 42 is as it has always been, and shift 43 differs" {
  expect turns(42).map(turn => turn.guest()) == [
    :night_nurse, :midwife, :bell_ringer, :mayor, :sea_captain, :coachman, :milkman,
    :stationmaster, :undertaker, :lamplighter,
  ]

  expect Turn { shift: 42, number: 6 }.course() == Course {
    order: [Item { dish: :toast, wish: :light }, Item { dish: :toast, wish: :light }],
    length: 1880.0,
    posts: [
      Post { x: 536.0, depth: 199.0, power: 102, sway: 25.0 },
      Post { x: 856.0, depth: 153.0, power: 132, sway: 34.0 },
      Post { x: 1245.0, depth: 197.0, power: 128, sway: 28.0 },
      Post { x: 1560.0, depth: 106.0, power: 140, sway: 30.0 },
    ],
    knots: [526.0],
    tippiness: 1.3,
    patience: 75,
  }

  for turn in turns(42) { expect turn.course() != Turn { ..turn, shift: 43 }.course() }
}

test "in every shift, the orders grow and fit, and no wire is worse than the acts'" {
  set_time_limit(2m)
  for shift in 1..=9999 {
    expect Set.of(turns(shift).map(turn => turn.guest())).size == 10
    for i, turn in turns(shift) {
      Course { order, length, posts, knots, tippiness, gusts, .. } = turn.course()
      expect order.size == [1, 1, 1, 2, 2, 2, 2, 3, 3, 3][i]
      expect order.sum(item => item.dish.width) < 172.0
      expect knots.is_empty() == (turn.number < 6) and (gusts == 0.0) == (turn.number < 7)
      expect knots.size <= 3 and gusts <= 0.4 and tippiness <= 1.6 and length <= 2400.0
      expect posts.size >= 3 and knots.all(x => 400.0 < x < length)
      for post in posts {
        expect (post.sway == 0.0) == (turn.number < 4) and post.sway <= 60.0
        expect 95.0 <= post.depth <= 225.0 and 80 <= post.power <= 160 and 400.0 < post.x < length
      }
    }
  }
}

test "wires, torches and wishes vary, and two of one dish may differ" {
  courses = List.filled_by(100, i => Turn { shift: i + 1, number: 4 }.course())
  expect Set.of(courses.map(course => "{course.length}")).size > 5
  torches = courses.map(course => course.posts[0])
  expect Set.of(torches.map(post => "{post.x}")).size > 20
  expect Set.of(torches.map(post => "{post.depth}")).size > 20
  expect Set.of(torches.map(post => post.power)).size > 20
  expect Set.of(courses.flat_map(course => course.order)).size == 12
  expect courses.any(it => it.order[0].dish == it.order[1].dish and it.order[0] != it.order[1])
}

test "the sky goes from dawn to morning" {
  expect turns(42).map(turn => turn.sky().number()) == [1, 1, 2, 2, 3, 3, 4, 4, 5, 5]
}

test "the understudy gets only 53 from guest 8 of shift 103" {
  expect Verdict.of(play(Crossing(Turn { shift: 103, number: 8 }.course()), 24)).score() == 53
}

test "every order of 30 shifts can be served with two stars, with a person's reactions" {
  set_time_limit(5m)
  shift = each([1, 7, 42, 43, 9999] + List.filled_by(25, i => 100 + 397 * i))
  for turn in turns(shift) {
    expect stars(Verdict.of(play(Crossing(turn.course()), 24)).score()) >= 2
  }
}
