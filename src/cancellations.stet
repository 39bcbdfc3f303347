// What a day's cancellations do. A day's entries are always in the order of issue.
import ./entries { Entry }

// Whether a notice that was issued after `day[at]` cancels it. That notice may be cancelled in its
// turn, which brings nothing back.
pub spec fn is_cancelled(day: [Entry], at: Int) -> Bool {
  any later in at + 1..day.size { day[later].cancels.has(day[at].notice.reference) }
}

// Says for each entry whether it's cancelled.
pub fn find_cancelled(day: [Entry]) -> List<Bool> {
  claim result.size == day.size
  claim every at in 0..day.size { result[at] == is_cancelled(day, at) }

  var cancelled = List.filled(day.size, false), named_later = Set<Text>()
  for at, entry in reverse day {
    cancelled[at] = named_later.has(entry.notice.reference)
    named_later.extend(entry.cancels)
  }

  cancelled
}
