// The color of food at each doneness.
import ../rules/dish { Dish }

pub data Shade { red: Int, green: Int, blue: Int }

// The colors at 0, 50, 100, 150 and 200: raw, pale, golden, overdone and charcoal.
table swatches(dish: Dish) -> [Int; 5] {
  :pancake => [0xfcf3d9, 0xf5d58c, 0xdb9238, 0x7d4219, 0x241612]
  :egg     => [0xfffdf6, 0xf8e7b8, 0xe3ac52, 0x8a4d1c, 0x241612]
  :bacon   => [0xf7b5b2, 0xe87f70, 0xbd452b, 0x6a2415, 0x241612]
  :toast   => [0xfaefd6, 0xefcd8d, 0xd08d3c, 0x73401b, 0x241612]
}

pub fn shade(dish: Dish, doneness: Int) -> Shade {
  capped = doneness.clamp(0, 200)
  index = min(capped / 50, 3)
  (from, to, part) = (swatches(dish)[index], swatches(dish)[index + 1], capped - index * 50)
  Shade {
    red: blend(from >> 16, to >> 16, part),
    green: blend((from >> 8) & 0xff, (to >> 8) & 0xff, part),
    blue: blend(from & 0xff, to & 0xff, part),
  }
}

// The value that's `part` fiftieths of the way from one to the other.
fn blend(from: Int, to: Int, part: Int) -> Int { (from * (50 - part) + to * part) / 50 }
