// The moments that make a sound, found by comparing a crossing before and after a tick.
import ./cooking { is_pale_somewhere, is_underdone }
import ./crossing { Crossing }
import ./food { Food }

pub type Cue = toss | landing | drop | done | fall | service

pub fn cues(before: Crossing, after: Crossing) -> Set<Cue> {
  var found = Set<Cue>()
  for i, item in after.foods {
    if food_cue(before.foods[i], item) is some(cue) { found.add(cue) }
  }

  if after.is_falling() and not before.is_falling() { found.add(:fall) }
  found
}

fn food_cue(before: Food, after: Food) -> Cue? {
  // The chime is never for a side that has a pale part.
  claim if result == :done { not is_pale_somewhere(after, after.side_down) }

  match (before.place, after.place) {
    (:in_pan(_), :in_air(_)) => :toss
    (:in_air(_), :in_pan(_)) => :landing
    (:in_air(_), :dropped) => :drop
    (:in_pan(_) | :in_air(_), :served) => :service
    (:in_pan(_), :in_pan(_)) if needs_more(before) and not needs_more(after) => :done
    else => none
  }
}

fn needs_more(item: Food) -> Bool { is_underdone(item, item.side_down) }
