test "the feet stay on the pedals, and the legs keep their length" (x: u16, lean: i8) {
  pose = Pose(Rider { x: F64(x), lean: F64(lean) / 40.0 }, Vector { x: 215.0, y: -70.0 })
  for leg in [pose.near_leg, pose.far_leg] {
    expect (leg.end - hub).length().is_near(crank_length, 1e-6)
    expect (leg.joint - leg.root).length().is_near(52.0, 1e-6)
    expect (leg.end - leg.joint).length().is_near(52.0, 1e-6)
  }
}

test "a forward lean is drawn forward" {
  pan = Vector { x: 215.0, y: -70.0 }
  expect Pose(Rider { x: 0.0, lean: 0.5 }, pan).pan_arm.root.x > 40.0
  expect Pose(Rider { x: 0.0, lean: -0.5 }, pan).pan_arm.root.x < -40.0
}
