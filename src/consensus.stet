// What all of a room type's suppliers say when they're taken together.
import ./details { Accessibility, Detail, Details }

// Returns the details that every description states alike. The others are left out.
pub fn agreed(descriptions: [Details]) -> Details {
  require descriptions.size > 0
  claim every detail: Detail {
    if descriptions.all(one => one.get(detail) == descriptions[0].get(detail)) {
      result.get(detail) == descriptions[0].get(detail)
    } else {
      result.get(detail) is none
    }
  }

  Details {
    beds: unanimous(descriptions, one => one.beds),
    capacity: unanimous(descriptions, one => one.capacity),
    view: unanimous(descriptions, one => one.view),
    accessibility: Accessibility {
      step_free: unanimous(descriptions, one => one.accessibility.step_free),
      wide_doors: unanimous(descriptions, one => one.accessibility.wide_doors),
      roll_in_shower: unanimous(descriptions, one => one.accessibility.roll_in_shower),
      grab_bars: unanimous(descriptions, one => one.accessibility.grab_bars),
      visual_alarm: unanimous(descriptions, one => one.accessibility.visual_alarm),
    },
  }
}

fn unanimous<T: Equal + Plain>(descriptions: [Details], stated: pure fn(Details) -> T?) -> T? {
  require descriptions.size > 0

  first = stated(descriptions[0])
  if descriptions.all(one => stated(one) == first) { first } else { none }
}
