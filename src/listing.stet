// Works out which notices are in the list, and in what order.
import ./cancellations
import ./entries { Entry, has_distinct_references }
import ./notices { Time, Window }

pub spec fn is_valid_at(window: Window, at: Time?) -> Bool {
  time = at else return true
  not (time.moment < window.start.moment or (window.end is some(end) and end.moment < time.moment))
}

spec fn is_active(day: [Entry], index: Int, at: Time?) -> Bool {
  0 <= index < day.size
    and not cancellations.is_cancelled(day, index)
    and is_valid_at(day[index].notice.window, at)
}

// Whether each notice that's valid at that minute is shown, or was removed by a cancellation that
// has started.
pub spec fn is_whole_at(shown: [Entry], day: [Entry], time: Time) -> Bool {
  every index in 0..day.size {
    if is_valid_at(day[index].notice.window, time) and not shown.has(day[index]) {
      any later in index + 1..day.size {
        day[later].cancels.has(day[index].notice.reference)
          and day[later].notice.window.start.moment <= time.moment
      }
    }
  }
}

// Whether `above` may be listed anywhere before `below`.
spec fn may_precede(above: Entry, below: Entry) -> Bool {
  if above.notice.airfield == below.notice.airfield {
    above.class is :closure or below.class is :advisory or above.class == below.class
  } else {
    above.notice.airfield < below.notice.airfield
  }
}

spec fn is_same_group(a: Entry, b: Entry) -> Bool {
  a.notice.airfield == b.notice.airfield and a.class == b.class
}

// Returns the day's active notices by airfield, then by class, and then in the order of issue.
// With no time, every window counts.
pub fn active(day: [Entry], at: Time?) -> List<Entry> {
  claim every entry in result {
    any index in 0..day.size { day[index] == entry and is_active(day, index, at) }
  }

  claim every index in 0..day.size {
    if is_active(day, index, at) { result.has(day[index]) }
  }

  claim result.size == range_list(0, day.size).count(index => is_active(day, index, at))
  claim every below in 0..result.size {
    every above in 0..below { may_precede(result[above], result[below]) }
  }

  // Notices of one airfield and class stay in the order of issue.
  claim every below in 0..result.size {
    every above in 0..below {
      if is_same_group(result[above], result[below]) {
        appears_before(day, result[above], result[below])
      }
    }
  }

  // No notice is listed twice.
  claim if has_distinct_references(day) { has_distinct_references(result) }

  // A closure is never missing from the day's list unless some notice names it as cancelled.
  claim every entry in day {
    if at is none and entry.class is :closure and not result.has(entry) {
      any other in day { other.cancels.has(entry.notice.reference) }
    }
  }

  cancellers = cancellations.find_cancellers(day)
  var shown = List<Entry>()
  for index, entry in day {
    invariant every kept in shown {
      any done in 0..index { day[done] == kept and is_active(day, done, at) }
    }

    invariant every done in 0..index {
      if is_active(day, done, at) { shown.has(day[done]) }
    }

    invariant shown.size == range_list(0, index).count(done => is_active(day, done, at))
    invariant every below in 0..shown.size {
      every above in 0..below { appears_before(day, shown[above], shown[below]) }
    }

    invariant if has_distinct_references(day) { has_distinct_references(shown) }

    if cancellers[index] is not none { continue }
    if at is some(time) and not entry.notice.window.covers(time) { continue }
    shown.push(entry)
  }

  shown.sort_by(entry => (entry.notice.airfield[..], entry.class.rank))
  shown
}
