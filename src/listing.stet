// Works out which notices are in the list, and in what order.
import ./cancellations
import ./entries { Entry, has_distinct_references }
import ./phrases { is_as_strong }
import ./times { Time }

spec fn is_active(entries: [Entry], at: Int, time: Time?) -> Bool {
  0 <= at < entries.size
    and not cancellations.is_cancelled(entries, at)
    and times.is_valid_at(entries[at].notice.window, time)
}

// Whether each notice that's valid at that minute is shown, or was removed by a cancellation that
// has started.
pub spec fn is_whole_at(shown: [Entry], entries: [Entry], time: Time) -> Bool {
  every at in 0..entries.size {
    if times.is_valid_at(entries[at].notice.window, time) and not shown.has(entries[at]) {
      any later in at + 1..entries.size {
        entries[later].reading.cancels.has(entries[at].notice.reference)
          and entries[later].notice.window.start.moment <= time.moment
      }
    }
  }
}

// Whether `above` may be listed anywhere before `below`.
spec fn may_precede(above: Entry, below: Entry) -> Bool {
  if above.notice.airfield == below.notice.airfield {
    is_as_strong(above.reading.class, below.reading.class)
  } else {
    above.notice.airfield < below.notice.airfield
  }
}

spec fn is_same_group(a: Entry, b: Entry) -> Bool {
  a.notice.airfield == b.notice.airfield and a.reading.class == b.reading.class
}

// Returns the day's active notices by airfield, then by class, and then in the order of issue.
// With no time, every window counts.
pub fn active(entries: [Entry], time: Time?) -> List<Entry> {
  claim every entry in result {
    any at in 0..entries.size { entries[at] == entry and is_active(entries, at, time) }
  }

  claim every at in 0..entries.size {
    if is_active(entries, at, time) { result.has(entries[at]) }
  }

  claim result.size == range_list(0, entries.size).count(at => is_active(entries, at, time))
  claim every below in 0..result.size {
    every above in 0..below { may_precede(result[above], result[below]) }
  }

  // Notices of one airfield and class stay in the order of issue.
  claim every below in 0..result.size {
    every above in 0..below {
      if is_same_group(result[above], result[below]) {
        appears_before(entries, result[above], result[below])
      }
    }
  }

  // No notice is listed twice.
  claim if has_distinct_references(entries) { has_distinct_references(result) }

  // A closure is never missing from the day's list unless some notice names it as cancelled. This
  // follows from the second claim, but uses neither `is_active` nor `is_cancelled`, so it would
  // catch a slip in those that the code shared.
  claim every entry in entries {
    if time is none and entry.reading.class is :closure and not result.has(entry) {
      any other in entries { other.reading.cancels.has(entry.notice.reference) }
    }
  }

  cancellers = cancellations.find_cancellers(entries)
  var shown = List<Entry>()
  for at, entry in entries {
    invariant every kept in shown {
      any done in 0..at { entries[done] == kept and is_active(entries, done, time) }
    }

    invariant every done in 0..at {
      if is_active(entries, done, time) { shown.has(entries[done]) }
    }

    invariant shown.size == range_list(0, at).count(done => is_active(entries, done, time))
    invariant every below in 0..shown.size {
      every above in 0..below { appears_before(entries, shown[above], shown[below]) }
    }

    invariant if has_distinct_references(entries) { has_distinct_references(shown) }

    if cancellers[at] is not none { continue }
    if time is some(minute) and not entry.notice.window.covers(minute) { continue }
    shown.push(entry)
  }

  shown.sort_by(entry => (entry.notice.airfield[..], entry.reading.class.rank))
  shown
}
