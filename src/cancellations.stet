// What a day's cancellations do. A day's entries are always in the order of issue.
import ./entries { Entry, has_distinct_references }
import ./notices { Notice }
import ./times { Time }

// Whether a notice that was issued after `entries[at]` cancels it. That notice may be cancelled in
// its turn, which brings nothing back.
pub spec fn is_cancelled(entries: [Entry], at: Int) -> Bool {
  any later in at + 1..entries.size {
    entries[later].reading.cancels.has(entries[at].notice.reference)
  }
}

// Whether `entries[first]` is the first entry from `start` on that says it cancels the reference.
pub spec fn is_first_to_cancel(entries: [Entry], start: Int, reference: Str, first: Int) -> Bool {
  0 <= start <= first < entries.size
    and entries[first].reading.cancels.has(reference)
    and every other in start..first { not entries[other].reading.cancels.has(reference) }
}

pub spec fn are_cancellers(cancellers: [Int?], entries: [Entry]) -> Bool {
  cancellers.size == entries.size and every at in 0..entries.size {
    match cancellers[at] {
      none => not is_cancelled(entries, at)
      some(first) => is_first_to_cancel(entries, at + 1, entries[at].notice.reference, first)
    }
  }
}

// Gives for each entry the position of the first that cancels it, or none if it isn't cancelled.
pub fn find_cancellers(entries: [Entry]) -> List<Int?> {
  claim are_cancellers(result, entries)

  var cancellers: List<Int?> = List.filled(entries.size, none), next_to_name = Map<Text, Int>()
  for at, entry in reverse entries {
    invariant every name: Text {
      next_to_name.has(name)
        == any later in at..entries.size { entries[later].reading.cancels.has(name) }
    }

    invariant every name, first in next_to_name { is_first_to_cancel(entries, at, name, first) }

    cancellers[at] = next_to_name.get(entry.notice.reference)
    spec before = next_to_name
    for next, target in entry.reading.cancels {
      invariant every name: Text {
        next_to_name.get(name)
          == if entry.reading.cancels[..next].has(name) { some(at) } else { before.get(name) }
      }

      next_to_name[target] = at
    }
  }

  cancellers
}

// Whether `entries[source]` cancels `entries[target]`, though another notice may have done so
// first.
pub spec fn is_effective(entries: [Entry], source: Int, target: Int) -> Bool {
  0 <= target < source < entries.size
    and entries[source].reading.cancels.has(entries[target].notice.reference)
}

pub spec fn is_issued_before(entries: [Entry], at: Int, reference: Str) -> Bool {
  any earlier in 0..at { entries[earlier].notice.reference == reference }
}

// Why a cancellation is ignored.
pub type Fault = unknown | issued_later | itself

pub type Outcome = removes(read Notice) | ignored(Fault)

// The notice `source` says that it cancels the reference.
pub data Cancellation { source: read Notice, reference: Str, outcome: Outcome }

// Whether it removes a notice that's valid at that minute, though it hasn't started itself.
pub fn Cancellation.is_early(self, time: Time) -> Bool {
  @outcome is :removes(target)
    and time.moment < @source.window.start.moment
    and target.window.covers(time)
}

// Returns the airfield of the notice that it removes, if it comes from elsewhere.
pub fn Cancellation.other_airfield(self) -> Str? {
  :removes(target) = @outcome else return none
  if target.airfield == @source.airfield { none } else { target.airfield }
}

// Whether the outcome is right for a cancellation of the reference by `entries[at]`.
spec fn is_right_outcome(entries: [Entry], at: Int, reference: Str, outcome: Outcome) -> Bool {
  is_own = entries[at].notice.reference == reference
  is_known = is_issued_before(entries, entries.size, reference)
  match outcome {
    :removes(target) => target.reference == reference
      and any earlier in 0..at { entries[earlier].notice == target }
    :ignored(:itself) => is_own
    :ignored(:issued_later) =>
      is_known and not is_own and not is_issued_before(entries, at, reference)
    :ignored(:unknown) => not is_known
  }
}

// Whether `entries[at]` makes this cancellation, and its outcome is right.
spec fn is_made_by(entries: [Entry], at: Int, cancellation: Cancellation) -> Bool {
  0 <= at < entries.size
    and cancellation.source == entries[at].notice
    and entries[at].reading.cancels.has(cancellation.reference)
    and is_right_outcome(entries, at, cancellation.reference, cancellation.outcome)
}

// Whether `found` has each cancellation that the first `count` entries make.
spec fn has_all_made(entries: [Entry], count: Int, found: [Cancellation]) -> Bool {
  every at in 0..count {
    every reference in entries[at].reading.cancels {
      any cancellation in found {
        cancellation.reference == reference and is_made_by(entries, at, cancellation)
      }
    }
  }
}

pub spec fn are_cancellations(found: [Cancellation], entries: [Entry]) -> Bool {
  has_all_made(entries, entries.size, found) and every cancellation in found {
    any at in 0..entries.size { is_made_by(entries, at, cancellation) }
  }
}

fn index_references(entries: [Entry]) -> Map<Text, Int> {
  proved require has_distinct_references(entries)
  claim every at in 0..entries.size { result.get(entries[at].notice.reference) == at }
  claim every name, at in result {
    0 <= at < entries.size and entries[at].notice.reference == name
  }

  var position_of = Map<Text, Int>()
  for at, entry in entries { position_of[entry.notice.reference] = at }
  position_of
}

// Returns the day's cancellations, by order of issue and then by the reference that they name.
pub fn find_all(entries: [Entry]) -> List<Cancellation> {
  from entries
  proved require has_distinct_references(entries)
  claim are_cancellations(result, entries)

  position_of = index_references(entries)
  var found = List<Cancellation>()
  for at, entry in entries {
    for reference in entry.reading.cancels {
      outcome: Outcome = match position_of.get(reference) {
        none => :ignored(:unknown)
        some(target) if target < at => :removes(entries[target].notice)
        some(target) if target == at => :ignored(:itself)
        some(_) => :ignored(:issued_later)
      }

      found.push(Cancellation { source: entry.notice, reference, outcome })
    }
  }

  found
}

// The notice `source` has a cancellation phrase and mentions `target`, which stays uncancelled.
pub data Doubt { source: Text, target: Text }

// Whether the reference is that of a notice before `entries[at]` that nothing in the day cancels.
pub spec fn stands_before(entries: [Entry], at: Int, reference: Str) -> Bool {
  any earlier in 0..at {
    entries[earlier].notice.reference == reference and not is_cancelled(entries, earlier)
  }
}

spec fn is_founded(entries: [Entry], doubt: Doubt) -> Bool {
  any at in 0..entries.size {
    entries[at].notice.reference == doubt.source
      and entries[at].reading.mentions.has(doubt.target)
      and stands_before(entries, at, doubt.target)
  }
}

spec fn raises(doubts: [Doubt], source: Str, target: Str) -> Bool {
  any doubt in doubts { doubt.source == source and doubt.target == target }
}

// Whether each mention of an uncancelled, earlier notice in the first `count` entries is raised.
spec fn raises_all(entries: [Entry], count: Int, doubts: [Doubt]) -> Bool {
  every at in 0..count {
    every target in entries[at].reading.mentions {
      if stands_before(entries, at, target) { raises(doubts, entries[at].notice.reference, target) }
    }
  }
}

// Returns the mentions that may have been meant as cancellations, in the order of issue.
pub fn find_doubts(entries: [Entry]) -> List<Doubt> {
  claim every doubt in result { is_founded(entries, doubt) }
  claim raises_all(entries, entries.size, result)

  cancellers = find_cancellers(entries)
  var doubts = List<Doubt>(), standing = Set<Text>()
  for at, entry in entries {
    invariant every name: Text { standing.has(name) == stands_before(entries, at, name) }
    invariant every doubt in doubts { is_founded(entries, doubt) }

    source = entry.notice.reference
    for target in entry.reading.mentions {
      if standing.has(target) { doubts.push(Doubt { source, target }) }
    }

    if cancellers[at] is none { standing.add(source) }
  }

  doubts
}
