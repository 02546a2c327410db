// What all of a room type's suppliers say when they're taken together.
import ./details { Accessibility, Detail, Details, contradict, omits }

// Returns the details that every description states alike. The others are left out.
pub fn agreed(descriptions: [Details]) -> Details {
  require descriptions.size > 0
  claim every detail: Detail {
    if descriptions.all(one => one.get(detail) == descriptions[0].get(detail)) {
      result.get(detail) == descriptions[0].get(detail)
    } else {
      result.get(detail) is none
    }
  }

  // A silence or a conflict is never agreement, and nothing else stands in its way.
  claim every detail: Detail {
    omits(result, detail)
      == (any_omit(descriptions, detail) or any_contradict(descriptions, detail))
  }

  Details {
    beds: unanimous(descriptions, one => one.beds),
    capacity: unanimous(descriptions, one => one.capacity),
    view: unanimous(descriptions, one => one.view),
    accessibility: Accessibility {
      step_free: unanimous(descriptions, one => one.accessibility.step_free),
      wide_doors: unanimous(descriptions, one => one.accessibility.wide_doors),
      roll_in_shower: unanimous(descriptions, one => one.accessibility.roll_in_shower),
      grab_bars: unanimous(descriptions, one => one.accessibility.grab_bars),
      visual_alarm: unanimous(descriptions, one => one.accessibility.visual_alarm),
    },
  }
}

fn unanimous<T: Equal + Plain>(descriptions: [Details], stated: pure fn(Details) -> T?) -> T? {
  require descriptions.size > 0

  first = stated(descriptions[0])
  if descriptions.all(one => stated(one) == first) { first } else { none }
}

pub spec fn any_omit(descriptions: [Details], detail: Detail) -> Bool {
  any one in descriptions { omits(one, detail) }
}

pub fn is_unconfirmed(descriptions: [Details], detail: Detail) -> Bool {
  claim result == any_omit(descriptions, detail)

  descriptions.any(one => one.get(detail) is none)
}

pub spec fn any_contradict(descriptions: [Details], detail: Detail) -> Bool {
  any a in descriptions {
    any b in descriptions { contradict(a, b, detail) }
  }
}

// If any two descriptions conflict, one of them conflicts with the first that states the detail.
pub fn is_disputed(descriptions: [Details], detail: Detail) -> Bool {
  claim result == any_contradict(descriptions, detail)

  first = descriptions.first_where(one => one.get(detail) is not none) else return false
  descriptions.any(other => details.conflict(first, other, detail))
}
