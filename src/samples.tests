// Descriptions of rooms that the tests share. Each differs from `king` in one detail.
import ./details { Accessibility, Beds, Details }

const no_features = Accessibility {
  step_free: false,
  wide_doors: false,
  roll_in_shower: false,
  grab_bars: false,
  visual_alarm: false,
}

pub const king = Details {
  beds: Beds { king: 1 },
  capacity: 2,
  view: :sea,
  accessibility: no_features,
}

pub const twin = Details { ..king, beds: Beds { single: 2 } }
pub const king_for_three = Details { ..king, capacity: 3 }
pub const garden_king = Details { ..king, view: :garden }
pub const king_of_unknown_view = Details { ..king, view: none }

pub const roll_in_king = Details {
  ..king,
  accessibility: Accessibility { ..no_features, roll_in_shower: true },
}
