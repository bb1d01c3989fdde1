// The entries in a farm's history. Each change to a farm adds one, which is also the reply.
import json { Json }
import ./units { Name, Season, SquareMeters }

pub data Entry { at: Moment, by: Text, season: Season, event: Event }

pub type Event = registered(Plot)
pub Event is Json { tag = :member("type") }

pub data Plot { field: Text, name: Name, area_m2: SquareMeters }

// Returns how many grams the event adds to the farm's nitrogen. `State.rules` holds each change to
// this.
pub fn Event.nitrogen_change(self) -> Int {
  match self {
    :registered(_) => 0
  }
}

// The same, for the square meters of its land.
pub fn Event.area_change(self) -> Int {
  match self {
    :registered(plot) => plot.area_m2
  }
}
