// What a day's cancellations do. A day's entries are always in the order of issue.
import ./entries { Entry }

// Whether a notice that was issued after `day[at]` cancels it. That notice may be cancelled in its
// turn, which brings nothing back.
pub spec fn is_cancelled(day: [Entry], at: Int) -> Bool {
  any later in at + 1..day.size { day[later].cancels.has(day[at].notice.reference) }
}

// Says for each entry whether it's cancelled.
pub fn find_cancelled(day: [Entry]) -> List<Bool> {
  claim result.size == day.size
  claim every at in 0..day.size { result[at] == is_cancelled(day, at) }

  var cancelled = List.filled(day.size, false), named_later = Set<Text>()
  for at, entry in reverse day {
    cancelled[at] = named_later.has(entry.notice.reference)
    named_later.extend(entry.cancels)
  }

  cancelled
}

pub type Fault = unknown | issued_later | itself

// The notice `source` says that it cancels `target`, but that has no effect.
pub data Ignored { source: Text, target: Text, fault: Fault }

fn fault_of(source: Str, target: Str, is_known: Bool) -> Fault {
  if target == source { :itself } else if is_known { :issued_later } else { :unknown }
}

// Returns the cancellations that name no earlier notice.
pub fn find_ignored(day: [Entry]) -> List<Ignored> {
  known = Set.of(day.map(entry => entry.notice.reference))
  var ignored = List<Ignored>(), issued = Set<Text>()
  for entry in day {
    source = entry.notice.reference
    for target in entry.cancels {
      if issued.has(target) { continue }
      ignored.push(Ignored { source, target, fault: fault_of(source, target, known.has(target)) })
    }

    issued.add(source)
  }

  ignored
}
