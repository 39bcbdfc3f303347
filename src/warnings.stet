// Words the warnings, and puts them in order.
import ./cancellations { Cancellation, Fault, are_cancellations }
import ./damage
import ./entries { Day, Entry, has_distinct_references }
import ./listing
import ./times { Time }

table explanation(fault: Fault) -> Str {
  :unknown      => "is unknown"
  :issued_later => "was issued after it"
  :itself       => "is its own reference"
}

fn lacks_reference_warning(entry: Entry, side: Str) -> Text {
  "{entry.notice.reference} has a cancellation phrase with no reference {side} it"
}

// What has to be said if `entries[at]` names the target, and no earlier notice has that reference.
spec fn ignored_warning(entries: [Entry], at: Int, target: Str) -> [u8] {
  source = entries[at].notice.reference
  if target == source {
    return "{source} can't cancel {target}, which is its own reference".bytes
  }

  if any later in at + 1..entries.size { entries[later].notice.reference == target } {
    return "{source} can't cancel {target}, which was issued after it".bytes
  }

  "{source} can't cancel {target}, which is unknown".bytes
}

spec fn is_empty_file_warning(day: Day, line: [u8]) -> Bool {
  (day.lacks_phrases and line == "no phrases were read")
    or (day.entries.is_empty() and line == "no notices were read")
}

spec fn is_swallowed_notice_warning(entries: [Entry], line: [u8]) -> Bool {
  any entry in entries {
    damage.holds_window(entry.notice.body)
      and line == "{entry.notice.reference} may have another notice inside its body".bytes
  }
}

spec fn is_cut_off_warning(entries: [Entry], line: [u8]) -> Bool {
  entries.last() is some(entry)
    and line == "{entry.notice.reference} may be cut off, since no line break ends it".bytes
}

spec fn is_ignored_warning(entries: [Entry], line: [u8]) -> Bool {
  any at in 0..entries.size {
    any target in entries[at].reading.cancels {
      not cancellations.is_issued_before(entries, at, target)
        and line == ignored_warning(entries, at, target)
    }
  }
}

spec fn is_lacks_reference_warning(entries: [Entry], line: [u8]) -> Bool {
  any entry in entries {
    start = "{entry.notice.reference} has a cancellation phrase with no reference".bytes
    (entry.reading.lacks_reference_after and line == start + " after it")
      or (entry.reading.lacks_reference_before and line == start + " before it")
  }
}

spec fn is_doubt_warning(entries: [Entry], line: [u8]) -> Bool {
  any at in 0..entries.size {
    any target in entries[at].reading.mentions {
      cancellations.stands_before(entries, at, target)
        and line
          == "{entries[at].notice.reference} mentions {target}, which was not cancelled".bytes
    }
  }
}

spec fn is_early_warning(entries: [Entry], time: Time?, line: [u8]) -> Bool {
  minute = time else return false
  any later in 0..entries.size {
    any earlier in 0..later {
      (source, target) = (entries[later].notice, entries[earlier].notice)
      cancellations.is_effective(entries, later, earlier)
        and minute.moment < source.window.start.moment
        and times.is_valid_at(target.window, minute)
        and line
          == "{source.reference} cancels {target.reference}, ".bytes
            + "but isn't valid until {source.window.start}".bytes
    }
  }
}

spec fn is_elsewhere_warning(entries: [Entry], line: [u8]) -> Bool {
  any later in 0..entries.size {
    any earlier in 0..later {
      (source, target) = (entries[later].notice, entries[earlier].notice)
      cancellations.is_effective(entries, later, earlier)
        and source.airfield != target.airfield
        and line
          == "{source.reference} at {source.airfield} ".bytes
            + "cancels {target.reference} at {target.airfield}".bytes
    }
  }
}

fn empty_file_warnings(day: Day) -> List<Text> {
  claim every line: Text { result.has(line) == is_empty_file_warning(day, line.bytes) }

  var messages = List<Text>()
  if day.lacks_phrases { messages.push("no phrases were read") }
  if day.entries.is_empty() { messages.push("no notices were read") }
  messages
}

fn swallowed_notice_warnings(entries: [Entry]) -> List<Text> {
  claim every line: Text {
    result.has(line) == is_swallowed_notice_warning(entries, line.bytes)
  }

  entries
    .filter(entry => damage.holds_window(entry.notice.body))
    .map(entry => "{entry.notice.reference} may have another notice inside its body")
}

fn cut_off_warnings(entries: [Entry], may_be_cut_off: Bool) -> List<Text> {
  claim every line: Text {
    result.has(line) == (may_be_cut_off and is_cut_off_warning(entries, line.bytes))
  }

  if not may_be_cut_off { return [] }
  entry = entries.last() else panic("only a notice can be cut off")
  ["{entry.notice.reference} may be cut off, since no line break ends it"]
}

// Here and below, `entries` are only for the claims, which go by the notices and not by `found`.
fn ignored_warnings(found: [Cancellation], entries: [Entry]) -> List<Text> {
  proved require are_cancellations(found, entries) and has_distinct_references(entries)
  claim every line in result { is_ignored_warning(entries, line.bytes) }
  claim every line: Text {
    if is_ignored_warning(entries, line.bytes) { result.has(line) }
  }

  found.filter_map(cancellation => {
    :ignored(fault) = cancellation.outcome else return none
    Cancellation { source, reference, .. } = cancellation
    "{source.reference} can't cancel {reference}, which {explanation(fault)}"
  })
}

fn lacks_reference_warnings(entries: [Entry]) -> List<Text> {
  claim every line: Text {
    result.has(line) == is_lacks_reference_warning(entries, line.bytes)
  }

  var messages = List<Text>()
  for at, entry in entries {
    invariant every line: Text {
      messages.has(line) == is_lacks_reference_warning(entries[..at], line.bytes)
    }

    if entry.reading.lacks_reference_after {
      messages.push(lacks_reference_warning(entry, "after"))
    }

    if entry.reading.lacks_reference_before {
      messages.push(lacks_reference_warning(entry, "before"))
    }
  }

  messages
}

fn doubt_warnings(entries: [Entry]) -> List<Text> {
  claim every line in result { is_doubt_warning(entries, line.bytes) }
  claim every line: Text {
    if is_doubt_warning(entries, line.bytes) { result.has(line) }
  }

  cancellations.find_doubts(entries).map(doubt => {
    "{doubt.source} mentions {doubt.target}, which was not cancelled"
  })
}

fn early_warnings(found: [Cancellation], entries: [Entry], time: Time?) -> List<Text> {
  proved require are_cancellations(found, entries) and has_distinct_references(entries)
  claim every line in result { is_early_warning(entries, time, line.bytes) }
  claim every line: Text {
    if is_early_warning(entries, time, line.bytes) { result.has(line) }
  }

  minute = time else return []
  found.filter_map(cancellation => {
    if not cancellation.is_early(minute) { return none }
    Cancellation { source, reference, .. } = cancellation
    "{source.reference} cancels {reference}, but isn't valid until {source.window.start}"
  })
}

fn elsewhere_warnings(found: [Cancellation], entries: [Entry]) -> List<Text> {
  proved require are_cancellations(found, entries) and has_distinct_references(entries)
  claim every line in result { is_elsewhere_warning(entries, line.bytes) }
  claim every line: Text {
    if is_elsewhere_warning(entries, line.bytes) { result.has(line) }
  }

  found.filter_map(cancellation => {
    airfield = try cancellation.other_airfield()
    Cancellation { source, reference, .. } = cancellation
    "{source.reference} at {source.airfield} cancels {reference} at {airfield}"
  })
}

// Returns a line about each empty file and each sign of damage, then about each cancellation that
// had no effect, each doubt, each cancellation that's early for `time` and each from another
// airfield.
pub fn for_day(day: Day, time: Time?) -> List<Text> {
  spec entries = day.entries
  proved require has_distinct_references(day.entries)
  claim every line: Text {
    result.has(line)
      == (is_empty_file_warning(day, line.bytes)
        or is_swallowed_notice_warning(entries, line.bytes)
        or (day.may_be_cut_off and is_cut_off_warning(entries, line.bytes))
        or is_ignored_warning(entries, line.bytes)
        or is_lacks_reference_warning(entries, line.bytes)
        or is_doubt_warning(entries, line.bytes)
        or is_early_warning(entries, time, line.bytes)
        or is_elsewhere_warning(entries, line.bytes))
  }

  // There's never silence while a notice that a cancelling one mentions stays in force.
  claim every later in 0..entries.size {
    every earlier in 0..later {
      if result.is_empty()
          and entries[later].reading.mentions.has(entries[earlier].notice.reference) {
        cancellations.is_cancelled(entries, earlier)
      }
    }
  }

  // There's never silence about a valid notice that's left out before a cancellation of it starts.
  claim if result.is_empty() and time is some(minute) {
    listing.is_whole_at(listing.active(entries, minute), entries, minute)
  }

  // There's never silence about a notice that's removed from another airfield.
  claim every later in 0..entries.size {
    every earlier in 0..later {
      if result.is_empty()
          and entries[later].reading.cancels.has(entries[earlier].notice.reference) {
        entries[later].notice.airfield == entries[earlier].notice.airfield
      }
    }
  }

  found = cancellations.find_all(day.entries)
  empty_file_warnings(day)
    + swallowed_notice_warnings(day.entries)
    + cut_off_warnings(day.entries, day.may_be_cut_off)
    + ignored_warnings(found, day.entries)
    + lacks_reference_warnings(day.entries)
    + doubt_warnings(day.entries)
    + early_warnings(found, day.entries, time)
    + elsewhere_warnings(found, day.entries)
}
