// What the guest makes of breakfast.
import ./crossing { Crossing }
import ./dish { Side }
import ./food { Food, strip_count }

pub type Score = Int where 0 <= it <= 100
pub type Stars = Int where 0 <= it <= 3

// A strip that's this close to the doneness that's wanted is perfect, and one that's this far from
// it is ruined.
pub const perfect_within = 15
const ruined_at = 75

// The strips of an evenly cooked side are this close to each other.
pub const even_within = 60

const worst_lateness = 15

// How a side looks. `runny` is the top of an egg, left as it should be.
pub type Look = runny | raw | pale | as_wished | patchy | dark | burnt

// What the plate calls a side.
pub fn look_words(food: Food, side: Side) -> Str {
  match look(food, side) {
    :runny => "Runny"
    :raw => "Raw"
    :pale => "Pale"
    :as_wished => food.wish.title
    :patchy => "Patchy"
    :dark => "Overdone"
    :burnt => "Burnt"
  }
}

pub fn mean_doneness(food: Food, side: Side) -> Int { donenesses(food, side).sum() / strip_count }

// The doneness of a side's palest strip, and of its darkest.
pub fn doneness_span(food: Food, side: Side) -> (Int, Int) {
  strips = donenesses(food, side).sorted()
  (strips[0], strips[strip_count - 1])
}

pub fn donenesses(food: Food, side: Side) -> List<Int> {
  List.filled_by(strip_count, strip => food.doneness(side, strip))
}

pub fn look(food: Food, side: Side) -> Look {
  // Unless a side is burnt, it's called patchy just when two of its strips are far apart.
  spec is_even = every a in 0..strip_count {
    every b in 0..strip_count {
      food.doneness(side, a) - food.doneness(side, b) <= even_within
    }
  }

  claim result == :burnt or (result == :patchy) == not is_even

  // A side isn't called uncooked if any of it is golden, or burnt if none of it is overdone, even
  // for a guest who wants it well done.
  claim if result is :raw | :runny {
    every strip in 0..strip_count { food.doneness(side, strip) < 100 - perfect_within }
  }

  claim if result == :burnt {
    any strip in 0..strip_count { food.doneness(side, strip) > 130 + perfect_within }
  }

  // A side only gets its wish's name when its mean is within 15 of that wish.
  claim if result == :as_wished { (mean_doneness(food, side) - food.wish.doneness).abs() <= 15 }

  (palest, darkest) = doneness_span(food, side)
  mean = mean_doneness(food, side)
  if mean >= 165 { return :burnt }
  if darkest - palest > even_within { return :patchy }
  wanted = food.wanted_doneness(side)
  if wanted == 0 {
    return if mean <= perfect_within { :runny } else { :dark }
  }

  if mean <= 25 { return :raw }
  if mean < wanted - perfect_within {
    :pale
  } else if mean <= wanted + perfect_within {
    :as_wished
  } else {
    :dark
  }
}

fn strip_score(doneness: Int, wanted: Int) -> Score {
  miss = (doneness - wanted).abs().clamp(perfect_within, ruined_at)
  100 * (ruined_at - miss) / (ruined_at - perfect_within)
}

// Each strip is judged by itself, so a burnt half doesn't make up for a raw one.
pub fn side_score(food: Food, side: Side) -> Score {
  wanted = food.wanted_doneness(side)
  donenesses(food, side).sum(doneness => strip_score(doneness, wanted)) / strip_count
}

// The worse side counts double.
pub fn food_score(food: Food) -> Score {
  claim if not food.is_served() { result == 0 }

  if not food.is_served() { return 0 }
  (first, second) = (side_score(food, :first), side_score(food, :second))
  (first + second + min(first, second)) / 3
}

// `cooking` is the mean score of all that was ordered, and `lateness` is the points taken from it.
pub data Verdict { cooking: Score, lateness: Int }

pub fn Verdict.of(crossing: Crossing) -> Verdict {
  claim if crossing.foods.all(item => not item.is_served()) { result.score() == 0 }

  // A dropped item still counts in the mean, so losing a bad one can't win its share of the points.
  claim result.cooking * crossing.foods.size <= 100 * crossing.foods.count(item => item.is_served())
  spec total = crossing.foods.sum(food_score)
  claim if not crossing.foods.is_empty() {
    0 <= total - result.cooking * crossing.foods.size < crossing.foods.size
  }

  // Only a late breakfast loses points, and never more than 15.
  claim 0 <= result.lateness <= 15
  claim (result.lateness > 0) == (crossing.seconds() > crossing.course.patience)
  claim result.cooking - result.lateness <= result.score() <= result.cooking

  cooking = crossing.foods.sum(food_score) / max(crossing.foods.size, 1)
  seconds_late = max(crossing.seconds() - crossing.course.patience, 0)
  Verdict { cooking, lateness: min(seconds_late.ceil_div(2), worst_lateness) }
}

pub fn Verdict.score(self) -> Score {
  claim if @lateness >= 0 { result == max(@cooking - @lateness, 0) }

  (@cooking - @lateness).clamp(0, 100)
}

pub table stars(score: Score) -> Stars {
  0..=34  => 0
  35..=59 => 1
  60..=79 => 2
  else    => 3
}
