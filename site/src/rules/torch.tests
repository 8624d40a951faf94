const torch = Torch { x: 500, y: 100, power: 100 }

test "heat fades with height, and to each side" {
  expect torch.heat_at(500, 100) == 100
  expect torch.heat_at(500, -40) == 50
  expect torch.heat_at(469, 100) == 75 and torch.heat_at(531, 100) == 75
  expect torch.heat_at(531, -40) == 37
}

test "nothing is heated beside a torch, far above it or below its mouth" {
  expect torch.heat_at(562, 100) == 0
  expect torch.heat_at(500, -180) == 0
  expect torch.heat_at(500, 101) == 0
}

test "two torches add their heat" {
  torches = [torch, Torch { x: 531, y: 100, power: 40 }]
  expect heat_at(torches, Vector { x: 500.2, y: 99.9 }) == 130
  expect heat_at([], Vector {}) == 0
}

test "moving away from a torch never gives more heat" (aside: u8, above: u8) {
  (x, y) = (500 + Int(aside), 100 - Int(above))
  expect torch.heat_at(x + 1, y) <= torch.heat_at(x, y)
  expect torch.heat_at(x, y - 1) <= torch.heat_at(x, y)
}
