// What a supplier says about a room, in the details that a guest would notice, and how two such
// descriptions compare.
import json { Json }

pub type BedCount = Int where 0 <= it <= 100

// Counted by kind, so that the same beds can only be written one way.
pub data Beds {
  single: BedCount = 0,
  double: BedCount = 0,
  queen: BedCount = 0,
  king: BedCount = 0,
  bunk: BedCount = 0,
  sofa_bed: BedCount = 0,
  futon: BedCount = 0,
} where single + double + queen + king + bunk + sofa_bed + futon > 0, "must have at least one bed"

pub Beds is Json { omits_defaults = true }

pub type Capacity = Int where 1 <= it <= 200

// There's no case for "other", since two rooms that both said so would seem to agree.
pub type View =
  | no_view
  | courtyard
  | street
  | city
  | garden
  | park
  | pool
  | mountain
  | river
  | lake
  | partial_sea
  | sea

// In this record and the next, none means that the supplier didn't say, which isn't a "no".
pub data Accessibility {
  step_free: Bool? = none,
  wide_doors: Bool? = none,
  roll_in_shower: Bool? = none,
  grab_bars: Bool? = none,
  visual_alarm: Bool? = none,
}

pub data Details {
  beds: Beds? = none,
  capacity: Capacity? = none,
  view: View? = none,
  accessibility: Accessibility = Accessibility {},
}

pub Details is Json { is_saved = true }

pub type Detail =
  | beds
  | capacity
  | view
  | step_free
  | wide_doors
  | roll_in_shower
  | grab_bars
  | visual_alarm

pub Detail is Json

pub type Value = beds(Beds) | guests(Capacity) | view(View) | has_feature(Bool)
pub Value is Json { tag = :untagged }

pub fn Details.get(self, detail: Detail) -> Value? {
  claim (result is none) == omits(self, detail)
  claim if result is some(value) { states(self, detail, value) }

  match detail {
    :beds => :beds(try @beds)
    :capacity => :guests(try @capacity)
    :view => :view(try @view)
    :step_free => :has_feature(try @accessibility.step_free)
    :wide_doors => :has_feature(try @accessibility.wide_doors)
    :roll_in_shower => :has_feature(try @accessibility.roll_in_shower)
    :grab_bars => :has_feature(try @accessibility.grab_bars)
    :visual_alarm => :has_feature(try @accessibility.visual_alarm)
  }
}

pub type Comparison = agree | missing | conflict

pub fn compare(a: Details, b: Details, detail: Detail) -> Comparison {
  ours = a.get(detail) else return :missing
  theirs = b.get(detail) else return :missing
  if ours == theirs { :agree } else { :conflict }
}

// These name the fields themselves, so that a slip in `get` can't hide in a claim.
pub spec fn states_everything(details: Details) -> Bool {
  details is Details {
    beds: some(_),
    capacity: some(_),
    view: some(_),
    accessibility: Accessibility {
      step_free: some(_),
      wide_doors: some(_),
      roll_in_shower: some(_),
      grab_bars: some(_),
      visual_alarm: some(_),
    },
  }
}

pub spec fn states(details: Details, detail: Detail, value: Value) -> Bool {
  features = details.accessibility
  match (detail, value) {
    (:beds, :beds(beds)) => details.beds == some(beds)
    (:capacity, :guests(count)) => details.capacity == some(count)
    (:view, :view(view)) => details.view == some(view)
    (:step_free, :has_feature(answer)) => features.step_free == some(answer)
    (:wide_doors, :has_feature(answer)) => features.wide_doors == some(answer)
    (:roll_in_shower, :has_feature(answer)) => features.roll_in_shower == some(answer)
    (:grab_bars, :has_feature(answer)) => features.grab_bars == some(answer)
    (:visual_alarm, :has_feature(answer)) => features.visual_alarm == some(answer)
    else => false
  }
}

pub spec fn omits(details: Details, detail: Detail) -> Bool {
  match detail {
    :beds => details.beds is none
    :capacity => details.capacity is none
    :view => details.view is none
    :step_free => details.accessibility.step_free is none
    :wide_doors => details.accessibility.wide_doors is none
    :roll_in_shower => details.accessibility.roll_in_shower is none
    :grab_bars => details.accessibility.grab_bars is none
    :visual_alarm => details.accessibility.visual_alarm is none
  }
}

pub spec fn contradict(a: Details, b: Details, detail: Detail) -> Bool {
  match detail {
    :beds => differ(a.beds, b.beds)
    :capacity => differ(a.capacity, b.capacity)
    :view => differ(a.view, b.view)
    :step_free => differ(a.accessibility.step_free, b.accessibility.step_free)
    :wide_doors => differ(a.accessibility.wide_doors, b.accessibility.wide_doors)
    :roll_in_shower => differ(a.accessibility.roll_in_shower, b.accessibility.roll_in_shower)
    :grab_bars => differ(a.accessibility.grab_bars, b.accessibility.grab_bars)
    :visual_alarm => differ(a.accessibility.visual_alarm, b.accessibility.visual_alarm)
  }
}

// Stating a detail for the first time is a change too, and so is no longer stating it.
pub spec fn has_changed(before: Details, after: Details, detail: Detail) -> Bool {
  omits(before, detail) != omits(after, detail) or contradict(before, after, detail)
}

spec fn differ<T: Exact>(a: T?, b: T?) -> Bool { a is some(x) and b is some(y) and x != y }

pub fn conflict(a: Details, b: Details, detail: Detail) -> Bool {
  claim result == contradict(a, b, detail)

  compare(a, b, detail) is :conflict
}

pub fn agree_fully(a: Details, b: Details) -> Bool {
  claim result == (states_everything(a) and a == b)

  Detail.all.all(detail => compare(a, b, detail) is :agree)
}
