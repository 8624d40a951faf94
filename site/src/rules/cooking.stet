// How an item's cooking is going. The hints, the picture and the sound all go by this.
import ./crossing { Crossing }
import ./dish { Side }
import ./food { Food, strip_count }
import ./torch { heat_at }
import ./vector { Vector }
import ./verdict { doneness_span, even_within, mean_doneness, perfect_within }

// A strip that's less done than this is pale, if the rest of its side has left it behind.
const pale_under = 50

// The heat under the middle of this item, if it's in the pan.
pub fn heat_under(trip: Crossing, item: Food) -> Int {
  :in_pan(slide) = item.place else return 0
  heat_at(trip.torches(), trip.pan() + Vector { x: slide.offset })
}

pub fn is_sizzling(trip: Crossing, item: Food) -> Bool { heat_under(trip, item) > 8 }

// Whether the side that's down has had more than enough.
pub fn is_overdone(item: Food) -> Bool { excess(item, item.side_down) > perfect_within }

pub fn is_underdone(item: Food, side: Side) -> Bool {
  excess(item, side) < -perfect_within or has_pale_part(item, side)
}

pub fn has_pale_part(item: Food, side: Side) -> Bool {
  claim result == is_pale_somewhere(item, side)

  (palest, darkest) = doneness_span(item, side)
  palest < pale_under and darkest - palest > even_within
}

// Whether a strip is under 50, and another is more than 60 above it. This is kept apart from the
// code that it checks.
pub spec fn is_pale_somewhere(item: Food, side: Side) -> Bool {
  any pale in 0..strip_count {
    any dark in 0..strip_count {
      item.doneness(side, pale) < 50 and item.doneness(side, dark) - item.doneness(side, pale) > 60
    }
  }
}

fn excess(item: Food, side: Side) -> Int { mean_doneness(item, side) - item.wanted_doneness(side) }
