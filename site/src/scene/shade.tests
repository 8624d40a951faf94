expect shade(:pancake, 0) == Shade { red: 0xfc, green: 0xf3, blue: 0xd9 }
expect shade(:pancake, 75) == Shade { red: 232, green: 179, blue: 98 }
expect shade(:bacon, 100) == Shade { red: 0xbd, green: 0x45, blue: 0x2b }
expect shade(:egg, 9000) == Shade { red: 0x24, green: 0x16, blue: 0x12 }

fn brightness(color: Shade) -> Int { color.red + color.green + color.blue }

test "more cooking always looks darker, up to charcoal" {
  dish = each(Dish.all)
  for doneness in 0..=195 {
    expect brightness(shade(dish, doneness + 5)) < brightness(shade(dish, doneness))
  }
}
