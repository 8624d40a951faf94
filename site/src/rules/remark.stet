// What's said when a crossing is over.
import ./crossing { Crossing, Ending }
import ./dish { Side }
import ./verdict { Look, Verdict, look, stars }

pub table headline(ending: Ending) -> Str {
  :arrived       => "Breakfast is served"
  :fell          => "Over you go"
  :lost_the_food => "An empty pan"
  :gave_up       => "The kitchen is closed"
}

// The guest picks on the worst thing first.
pub fn remark(trip: Crossing) -> Text {
  if trip.ending == :fell {
    return "Thank goodness for the net. I'll just have the coffee."
  }

  if trip.ending != :arrived { return "I see that the pigeons are eating well." }
  if trip.foods.first_where(item => item.is_dropped()) is some(item) {
    return "I'm sure there was {item.dish.name} in my order."
  }

  judged = Verdict.of(trip)
  if stars(judged.score()) == 3 { return "Magnificent. And on one wheel!" }
  for fault in [Look.burnt, :raw, :patchy, :dark, :pale] {
    if trip.foods.first_where(item => Side.all.any(side => look(item, side) == fault))
        is some(item) {
      return complaint(fault, item.dish.name)
    }
  }

  if judged.lateness > 0 {
    "Lovely, but it's very nearly lunch."
  } else {
    "Not bad. A little uneven at the edges."
  }
}

fn complaint(fault: Look, dish: Str) -> Text {
  match fault {
    :burnt => "I could write my name with this {dish}."
    :raw => "There's a side of this {dish} that has never met a flame."
    :patchy => "One end of this {dish} had all the luck."
    :dark => "The {dish} has caught the sun a little."
    else => "The {dish} is looking rather pale."
  }
}
