// One item of an order: where it is, and how each part of it has browned. Only this file can change
// either.
import math { pi }
import ./dish { Dish, Item, Side, Wish }
import ./torch { Torch, heat_at }
import ./vector { Vector }

// Each side is cut into strips, which brown separately. Strip 0 starts on the left.
pub const strip_count = 9

pub type Strip = Int where 0 <= it < strip_count

// All the heat that each strip of one side has taken.
pub type Browning = [Int; strip_count]

// How far food is from the middle of the pan, and how fast it's sliding across it.
pub data Slide { offset: F64 = 0.0, speed: F64 = 0.0 }

// Whether food `turns_over` is settled when it's thrown. The rest only says how that looks: `spun`
// is the share of its turn, or else of a wobble, that it has made, and `spin` is the share that it
// makes in a second.
pub data Flight {
  position: Vector,
  velocity: Vector,
  turns_over: Bool = false,
  spun: F64 = 0.0,
  spin: F64 = 0.0,
}

// How far round the food is, where 1 is upside down.
pub fn Flight.turn(self) -> F64 {
  if @turns_over { @spun } else { 0.2 * (@spun * pi).sin() }
}

// Whether the side that left the pan is now nearer to facing up than down.
pub fn Flight.is_upside_down(self) -> Bool { @turn() >= 0.5 }

pub type Place = in_pan(Slide) | in_air(Flight) | served | dropped

pub type Food {
  pub readonly dish: Dish,
  pub readonly wish: Wish,
  pub readonly place: Place,
  pub readonly side_down: Side = :first,
  pub readonly first: Browning = [0; strip_count],
  pub readonly second: Browning = [0; strip_count],
}

pub fn Food.new(dish: Dish, offset: F64, wish: Wish = :golden) -> Food {
  Food { dish, wish, place: :in_pan(Slide { offset }) }
}

pub fn Food.is_in_pan(self) -> Bool { @place is :in_pan(_) }
pub fn Food.is_in_air(self) -> Bool { @place is :in_air(_) }
pub fn Food.is_served(self) -> Bool { @place is :served }
pub fn Food.is_dropped(self) -> Bool { @place is :dropped }

pub spec fn Food.is_raw(self) -> Bool {
  every strip in 0..strip_count { @first[strip] == 0 and @second[strip] == 0 }
}

pub spec fn Food.is_turning_over(self) -> Bool { @place is :in_air(flight) and flight.turns_over }

// An egg is sunny side up, and isn't on its way to landing otherwise.
pub spec fn Food.is_upright_if_egg(self) -> Bool {
  @dish != :egg or (@side_down == :first and not @is_turning_over())
}

pub fn Food.browning(self, side: Side, strip: Strip) -> Int {
  if side == :first { @first[strip] } else { @second[strip] }
}

// How done a strip is, where 0 is raw, 100 is golden and 200 is charcoal.
pub fn Food.doneness(self, side: Side, strip: Strip) -> Int {
  spec heat = if side == :first { @first[strip] } else { @second[strip] }
  claim if heat >= 0 {
    result * @dish.heat_needed <= 100 * heat < (result + 1) * @dish.heat_needed
  }

  @browning(side, strip) * 100 / @dish.heat_needed
}

// How done a side should be. Eggs are sunny side up, whatever the wish.
pub fn Food.wanted_doneness(self, side: Side) -> Int {
  if @dish == :egg and side == :second { 0 } else { @wish.doneness }
}

// How far a strip is from the middle of the food. A flip swaps its left and right ends.
pub fn Food.strip_offset(self, strip: Strip) -> F64 {
  // The strips are of one width, and cover the food from end to end.
  spec along = (F64(strip) - 4.0) * @dish.width / 9.0
  claim (result - if @side_down == :first { along } else { -along }).abs() <= 1e-9

  from_left = if @side_down == :first { strip } else { strip_count - 1 - strip }
  @dish.width * ((F64(from_left) + 0.5) / F64(strip_count) - 0.5)
}

// SPEC.md's rule: only the side that touches the pan browns, by the heat under that part of it.
pub spec fn heat_due(food: Food, side: Side, strip: Strip, pan: Vector, torches: [Torch]) -> Int {
  match food.place {
    :in_pan(slide) if side == food.side_down =>
      heat_at(torches, Vector { x: pan.x + slide.offset + food.strip_offset(strip), y: pan.y })
    else => 0
  }
}

pub spec fn is_cooked_by_rule(before: Food, after: Food, pan: Vector, torches: [Torch]) -> Bool {
  every strip in 0..strip_count {
    after.first[strip] == before.first[strip] + heat_due(before, :first, strip, pan, torches)
      and after.second[strip]
        == before.second[strip] + heat_due(before, :second, strip, pan, torches)
  }
}

// Cooks for one tick, in a pan whose middle is at `pan`.
pub fn Food.cook(edit self, pan: Vector, torches: [Torch]) {
  claim is_cooked_by_rule(old self, self, pan, torches)
  claim identical(self, Food { ..old self, first: @first, second: @second })

  :in_pan(slide) = @place else return
  for strip in 0..strip_count {
    heat = heat_at(torches, Vector { x: pan.x + slide.offset + @strip_offset(strip), y: pan.y })
    if @side_down == :first { @first[strip] += heat } else { @second[strip] += heat }
  }
}

// Moves food that's still in play. Once it's served or dropped, it stays that way.
pub fn Food.move_to(edit self, place: Place) {
  proved require @is_in_pan() or @is_in_air()

  @place = place
}

pub fn Food.turn_over(edit self) {
  proved require @is_in_air()

  @side_down = @side_down.other()
}

// What's kept of an item once its crossing is over. One that wasn't served has no sides to show.
pub data Plate { item: Item, sides: Sides? = none }

// No torch could give this much heat, but saved text may have been edited by hand.
pub data Sides { first: Browning, second: Browning }
  where first.all(is_possible_heat) and second.all(is_possible_heat)

fn is_possible_heat(heat: Int) -> Bool { 0 <= heat <= 1 << 50 }

pub fn Food.plate(self) -> Plate {
  // A plate gives back a served item just as it cooked, and nothing of any other.
  claim result.item == Item { dish: @dish, wish: @wish }
  claim (result.served() is none) == not @is_served()
  claim if result.served() is some(food) {
    (food.dish, food.wish, food.first, food.second) == (@dish, @wish, @first, @second)
  }

  item = Item { dish: @dish, wish: @wish }
  if not @is_served() { return Plate { item } }
  Plate { item, sides: Sides { first: @first, second: @second } }
}

pub fn Plate.served(self) -> Food? {
  Sides { first, second } = try @sides
  Food { dish: @item.dish, wish: @item.wish, place: :served, first, second }
}

// The weight that the rider has to balance, besides the pan's own.
pub fn grams_in_pan(foods: [Food]) -> Int {
  foods.sum(food => if food.is_in_pan() { food.dish.grams } else { 0 })
}
