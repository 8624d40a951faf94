// What can be ordered, and how each is meant to be cooked.

// - `grams` is what it adds to the pan.
// - `grip` is the most that the pan can speed it up by friction, so a low one slides easily.
// - `flip` is the weakest throw that turns it over, where 1 is a full bounce.
// - `heat_needed` is the heat that cooks one strip of it golden.
pub table Dish | title: Str | width: F64 | grams: Int | grip: F64 | flip: F64? | heat_needed: Int {
  pancake      | "Pancake"  | 64.0       | 250        | 420.0     | 0.71       | 18_000
  egg          | "Egg"      | 46.0       | 150        | 300.0     | none       | 20_000
  bacon        | "Bacon"    | 44.0       | 120        | 520.0     | 0.67       | 22_000
  toast        | "Toast"    | 52.0       | 140        | 620.0     | 0.73       | 15_000
}

// The two sides of a piece of food. The first is the one that starts against the pan.
pub type Side = first | second

pub fn Side.other(self) -> Side {
  if self == :first { :second } else { :first }
}

// How done a guest wants an item, where 0 is raw.
pub table Wish | title: Str  | words: Str  | doneness: Int {
  light        | "Light"     | "light"     | 75
  golden       | "Golden"    | "golden"    | 100
  well_done    | "Well done" | "well done" | 130
}

// One item of an order.
pub data Item { dish: Dish, wish: Wish }

// An order in which everything is wanted golden.
pub fn golden(dishes: [Dish]) -> List<Item> { dishes.map(dish => Item { dish, wish: :golden }) }

pub table side_name(dish: Dish, side: Side) -> Str {
  :egg | :first  => "Underside"
  :egg | :second => "Top"
  _    | :first  => "First side"
  _    | :second => "Second side"
}
