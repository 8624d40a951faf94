// The one thing that the player most needs to hear right now.
import ./cooking { has_pale_part, is_overdone, is_pale_somewhere, is_sizzling, is_underdone }
import ./crossing { Crossing }
import ./dish { Dish }
import ./food { Food }
import ./motion { pan_radius }
import ./rider { worrying_lean }
import ./verdict { donenesses }

pub type Tone = calm | good | urgent

// A third of an item, as it lies in the pan.
pub table Part | words: Str {
  left_end     | "left end"
  middle       | "middle"
  right_end    | "right end"
}

pub type Hint =
  | set_off
  | pull_in
  | push_out
  | get_under
  | burning
  | pale(Dish, Part)
  | find_heat
  | turn_back
  | sizzling
  | flip
  | serve
  | arrived
  | lost

pub table tone(advice: Hint) -> Tone {
  :set_off or :pale(_, _) or :find_heat or :turn_back or :sizzling => :calm
  :flip or :serve or :arrived                                      => :good
  :pull_in or :push_out or :get_under or :burning or :lost         => :urgent
}

pub fn words(advice: Hint) -> Text {
  match advice {
    :set_off => "Hold the pan on the dotted line, and pedal forward."
    :pull_in => "Tipping forward! Pull the pan in."
    :push_out => "Tipping back! Push the pan out."
    :get_under => "Get the pan underneath!"
    :burning => "It's burning! Lift the pan, or move on."
    :pale(dish, part) => "The {dish.name}'s {part.words} is pale. Bring it over the flame."
    :find_heat => "Stop with the food low over a torch."
    :turn_back => "No torches ahead. Pedal back, or serve it as it is."
    :sizzling => "Sizzling. Cook it until its bar is in the green."
    :flip => "That side's done. Bounce to flip it."
    :serve => "Done! Lift the pan, and ride to the far platform."
    :arrived => "Order up!"
    :lost => "Look out below!"
  }
}

pub fn hint(trip: Crossing) -> Hint {
  // The player is never told that a side is done while it has a pale part.
  claim if result is :flip | :serve {
    every item in trip.foods {
      not (item.is_in_pan() and is_pale_somewhere(item, item.side_down))
    }
  }

  claim if result == :serve {
    every item in trip.foods {
      not (item.is_in_pan() and is_pale_somewhere(item, item.side_down.other()))
    }
  }

  if trip.is_falling() or trip.foods.all(item => item.is_dropped()) { return :lost }
  if trip.ticks == 0 { return :set_off }
  if trip.foods.any(item => item.is_in_air()) { return :get_under }
  if trip.has_arrived() { return :arrived }
  if trip.rider.lean > worrying_lean { return :pull_in }
  if trip.rider.lean < -worrying_lean { return :push_out }
  cooking_hint(trip, trip.foods.filter(item => item.is_in_pan()))
}

fn cooking_hint(trip: Crossing, in_pan: [Food]) -> Hint {
  if in_pan.any(item => is_sizzling(trip, item) and is_overdone(item)) { return :burning }
  if in_pan.first_where(item => has_pale_part(item, item.side_down)) is some(item) {
    return :pale(item.dish, palest_part(item))
  }

  if in_pan.any(item => is_underdone(item, item.side_down)) {
    if in_pan.any(item => is_sizzling(trip, item)) { return :sizzling }
    has_torch_ahead = trip.course.posts.any(post => post.x > trip.pan().x - pan_radius)
    return if has_torch_ahead { :find_heat } else { :turn_back }
  }

  if in_pan.any(item => is_underdone(item, item.side_down.other())) { :flip } else { :serve }
}

// The third of the underside that's least done. A tie goes to the left, and then to the right.
fn palest_part(item: Food) -> Part {
  var strips = donenesses(item, item.side_down)
  if item.side_down == :second { strips.reverse() }
  (left, middle, right) = (strips[..3].sum(), strips[3..6].sum(), strips[6..].sum())
  if left <= min(middle, right) {
    :left_end
  } else if right <= middle {
    :right_end
  } else {
    :middle
  }
}
