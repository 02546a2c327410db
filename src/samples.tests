// Descriptions of rooms that the tests share. Most differ from `king` in one detail.
import ./details { Accessibility, Beds, Detail, Details }

const no_features = Accessibility {
  step_free: false,
  wide_doors: false,
  roll_in_shower: false,
  grab_bars: false,
  visual_alarm: false,
}

pub const king = Details {
  beds: Beds { king: 1 },
  capacity: 2,
  view: :sea,
  accessibility: no_features,
}

pub const twin = Details { ..king, beds: Beds { single: 2 } }
pub const king_for_three = Details { ..king, capacity: 3 }
pub const garden_king = Details { ..king, view: :garden }
pub const king_of_unknown_view = Details { ..king, view: none }

pub const roll_in_king = Details {
  ..king,
  accessibility: Accessibility { ..no_features, roll_in_shower: true },
}

// These leave out accessibility, as most feeds do.
pub const plain_king = Details { ..king, accessibility: Accessibility {} }
pub const plain_garden_king = Details { ..garden_king, accessibility: Accessibility {} }
pub const plain_twin = Details { ..twin, accessibility: Accessibility {} }

pub fn plain_king_with(roll_in_shower: Bool) -> Details {
  Details { ..king, accessibility: Accessibility { roll_in_shower } }
}

pub fn king_but_for(detail: Detail) -> Details {
  var other = king
  match detail {
    :beds => other.beds = twin.beds
    :capacity => other.capacity = king_for_three.capacity
    :view => other.view = garden_king.view
    :step_free => other.accessibility.step_free = true
    :wide_doors => other.accessibility.wide_doors = true
    :roll_in_shower => other.accessibility.roll_in_shower = true
    :grab_bars => other.accessibility.grab_bars = true
    :visual_alarm => other.accessibility.visual_alarm = true
  }

  other
}
