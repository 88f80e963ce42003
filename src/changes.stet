// Changes to the strips that stand on the maps.
import ./strips { Strip }
import ./tiles { Action }

pub data Change { action: Action, strip: Strip }

// How many times the changes draw a strip, less the times that they erase it.
pub spec fn times_drawn(changes: [Change], strip: Strip) -> Int {
  changes.sum(change => if change.strip != strip {
    0
  } else if change.action is :draw {
    1
  } else {
    -1
  })
}

// Whether making the changes in order turns the strips `from` into the strips `to`, and never
// erases one that isn't there.
pub spec fn leads(changes: [Change], from: [Strip], to: [Strip]) -> Bool {
  every strip: Strip {
    from.count_of(strip) + times_drawn(changes, strip) == to.count_of(strip)
      and every made in 0..=changes.size {
        from.count_of(strip) + times_drawn(changes[..made], strip) >= 0
      }
  }
}

// The changes that turn one list of strips into the other. Both are in the order that they were
// swept in, so going along them side by side finds the strips that they share.
pub fn difference(before: [Strip], after: [Strip]) -> List<Change> {
  claim every change in result { before.has(change.strip) or after.has(change.strip) }
  claim leads(result, before, after)

  var gone = List<Strip>(), fresh = List<Strip>(), done = 0
  for at, strip in after {
    invariant 0 <= done <= before.size and are_apart_by(before[..done], after[..at], gone, fresh)

    while before.get(done) is some(earlier) and earlier.order() < strip.order() {
      gone.push(earlier)
      done += 1
    }

    if before.get(done) == strip { done += 1 } else { fresh.push(strip) }
  }

  gone.extend(before[done..])
  prove are_apart_by(before, after, gone, fresh)
  erased = each_as(:erase, gone)
  drawn = each_as(:draw, fresh)
  proof erasing_comes_first(erased, drawn, before, after)
  erased + drawn
}

// Whether taking `gone` out of `before`, and putting `fresh` in, gives `after`.
spec fn are_apart_by(before: [Strip], after: [Strip], gone: [Strip], fresh: [Strip]) -> Bool {
  every strip: Strip {
    before.count_of(strip) >= gone.count_of(strip)
      and before.count_of(strip) - gone.count_of(strip) + fresh.count_of(strip)
        == after.count_of(strip)
  }
}

fn each_as(action: Action, strips: [Strip]) -> List<Change> {
  claim every change in result { change.action == action and strips.has(change.strip) }
  claim every strip: Strip {
    times_drawn(result, strip) == action.change * strips.count_of(strip)
  }

  strips.map(strip => Change { action, strip })
}

proof fn erasing_comes_first(erased: [Change], drawn: [Change], from: [Strip], to: [Strip]) {
  require erased.all(change => change.action is :erase), drawn.all(change => change.action is :draw)
  require every strip: Strip {
    left = from.count_of(strip) + times_drawn(erased, strip)
    left >= 0 and left + times_drawn(drawn, strip) == to.count_of(strip)
  }

  claim leads(erased + drawn, from, to)

  prove every made in 0..=erased.size + drawn.size, strip: Strip {
    times_drawn((erased + drawn)[..made], strip) >= times_drawn(erased, strip)
  }
}

pub proof fn one_leads_to_another(
  first: [Change],
  second: [Change],
  from: [Strip],
  between: [Strip],
  to: [Strip],
) {
  require leads(first, from, between), leads(second, between, to)
  claim leads(first + second, from, to)

  prove every made in first.size..=first.size + second.size, strip: Strip {
    times_drawn((first + second)[..made], strip)
      == times_drawn(first, strip) + times_drawn(second[..made - first.size], strip)
  }
}

pub proof fn leads_among_others(
  changes: [Change],
  from: [Strip],
  to: [Strip],
  all_from: [Strip],
  all_to: [Strip],
) {
  require leads(changes, from, to)
  require every strip: Strip {
    others = all_from.count_of(strip) - from.count_of(strip)
    others >= 0 and all_to.count_of(strip) == to.count_of(strip) + others
  }

  claim leads(changes, all_from, all_to)
}
