test "the pan lags behind the aim, and then settles on it" {
  var arm = Arm {}
  aim = Vector { x: 300.0, y: 0.0 }
  for _ in 0..12 { arm.follow(aim) }
  expect 230.0 < arm.reach.x < 260.0
  for _ in 0..120 { arm.follow(aim) }
  expect (arm.reach - aim).length() < 0.1
}

test "the pan stays within reach, wherever the player aims" (aims: List<(i16, i16)>) {
  var arm = Arm {}
  for (x, y) in aims {
    for _ in 0..20 {
      arm.follow(Vector { x: F64(x), y: F64(y) })
      expect (within_reach(arm.reach) - arm.reach).length() < 0.001
    }
  }
}
