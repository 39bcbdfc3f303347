// What a day's cancellations do. A day's entries are always in the order of issue.
import ./entries { Entry, has_distinct_references }
import ./notices { Notice }

// Whether a notice that was issued after `entries[at]` cancels it. That notice may be cancelled in
// its turn, which brings nothing back.
pub spec fn is_cancelled(entries: [Entry], at: Int) -> Bool {
  any later in at + 1..entries.size {
    entries[later].reading.cancels.has(entries[at].notice.reference)
  }
}

// Whether `entries[first]` is the first entry from `start` on that says it cancels the reference.
pub spec fn is_first_to_cancel(entries: [Entry], start: Int, reference: Str, first: Int) -> Bool {
  0 <= start <= first < entries.size
    and entries[first].reading.cancels.has(reference)
    and every other in start..first { not entries[other].reading.cancels.has(reference) }
}

pub spec fn are_cancellers(cancellers: [Int?], entries: [Entry]) -> Bool {
  cancellers.size == entries.size and every at in 0..entries.size {
    match cancellers[at] {
      none => not is_cancelled(entries, at)
      some(first) => is_first_to_cancel(entries, at + 1, entries[at].notice.reference, first)
    }
  }
}

// Gives for each entry the position of the first that cancels it, or none if it isn't cancelled.
pub fn find_cancellers(entries: [Entry]) -> List<Int?> {
  claim result.size == entries.size
  claim every at in 0..entries.size { (result[at] is not none) == is_cancelled(entries, at) }
  claim every at in 0..entries.size {
    if result[at] is some(first) {
      is_first_to_cancel(entries, at + 1, entries[at].notice.reference, first)
    }
  }

  var cancellers: List<Int?> = List.filled(entries.size, none), next_to_name = Map<Text, Int>()
  for at, entry in reverse entries {
    invariant every name: Text {
      next_to_name.has(name)
        == any later in at..entries.size { entries[later].reading.cancels.has(name) }
    }

    invariant every name, first in next_to_name { is_first_to_cancel(entries, at, name, first) }

    cancellers[at] = next_to_name.get(entry.notice.reference)
    spec before = next_to_name
    for next, target in entry.reading.cancels {
      invariant every name: Text {
        next_to_name.get(name)
          == if entry.reading.cancels[..next].has(name) { some(at) } else { before.get(name) }
      }

      next_to_name[target] = at
    }
  }

  cancellers
}

// Whether `entries[source]` cancels `entries[target]`, though another notice may have done so
// first.
pub spec fn is_effective(entries: [Entry], source: Int, target: Int) -> Bool {
  0 <= target < source < entries.size
    and entries[source].reading.cancels.has(entries[target].notice.reference)
}

// The notice `source` cancels `target`, which was issued before it.
pub data Effective { source: read Notice, target: read Notice }

spec fn is_in_day(entries: [Entry], pair: Effective) -> Bool {
  any source in 0..entries.size {
    any target in 0..source {
      is_effective(entries, source, target)
        and pair.source == entries[source].notice
        and pair.target == entries[target].notice
    }
  }
}

spec fn has_pair(pairs: [Effective], source: Notice, target: Notice) -> Bool {
  any pair in pairs { pair.source == source and pair.target == target }
}

// Whether the pairs have each effective cancellation in the first `count` entries.
spec fn has_all_pairs(entries: [Entry], count: Int, pairs: [Effective]) -> Bool {
  every source in 0..count {
    every target in 0..source {
      if is_effective(entries, source, target) {
        has_pair(pairs, entries[source].notice, entries[target].notice)
      }
    }
  }
}

spec fn are_effective(pairs: [Effective], entries: [Entry]) -> Bool {
  (every pair in pairs { is_in_day(entries, pair) }) and has_all_pairs(entries, entries.size, pairs)
}

// Returns the cancellations that name an earlier notice, by order of issue and then by target.
pub fn find_effective(entries: [Entry]) -> List<Effective> {
  from entries
  proved require has_distinct_references(entries)
  claim are_effective(result, entries)

  var pairs = List<Effective>(), issued = Map<Text, Int>()
  for at, entry in entries {
    invariant every earlier in 0..at { issued.get(entries[earlier].notice.reference) == earlier }
    invariant every name, earlier in issued {
      0 <= earlier < at and entries[earlier].notice.reference == name
    }

    for target in entry.reading.cancels {
      earlier = issued.get(target) else continue
      pairs.push(Effective { source: entry.notice, target: entries[earlier].notice })
    }

    issued[entry.notice.reference] = at
  }

  pairs
}

pub type Fault = unknown | issued_later | itself

// The notice `source` says that it cancels `target`, but that has no effect.
pub data Ignored { source: Text, target: Text, fault: Fault }

fn fault_of(source: Str, target: Str, is_known: Bool) -> Fault {
  if target == source { :itself } else if is_known { :issued_later } else { :unknown }
}

pub spec fn is_issued_before(entries: [Entry], at: Int, reference: Str) -> Bool {
  any earlier in 0..at { entries[earlier].notice.reference == reference }
}

spec fn reports(ignored: [Ignored], source: Str, target: Str) -> Bool {
  any attempt in ignored { attempt.source == source and attempt.target == target }
}

// Whether the attempt is one of the day's, and names no earlier notice.
spec fn is_ignored(entries: [Entry], attempt: Ignored) -> Bool {
  any at in 0..entries.size {
    entries[at].notice.reference == attempt.source
      and entries[at].reading.cancels.has(attempt.target)
      and not is_issued_before(entries, at, attempt.target)
  }
}

// Whether each cancellation in the first `count` entries names an earlier notice or is reported.
spec fn is_accounted_for(entries: [Entry], count: Int, ignored: [Ignored]) -> Bool {
  every at in 0..count {
    every target in entries[at].reading.cancels {
      is_issued_before(entries, at, target)
        or reports(ignored, entries[at].notice.reference, target)
    }
  }
}

// Whether the fault is true of the attempt, given that it names no earlier notice.
spec fn has_right_fault(entries: [Entry], attempt: Ignored) -> Bool {
  is_known = is_issued_before(entries, entries.size, attempt.target)
  match attempt.fault {
    :itself => attempt.target == attempt.source
    :issued_later => attempt.target != attempt.source and is_known
    :unknown => not is_known
  }
}

// Returns the cancellations that name no earlier notice.
pub fn find_ignored(entries: [Entry]) -> List<Ignored> {
  claim every attempt in result {
    is_ignored(entries, attempt) and has_right_fault(entries, attempt)
  }

  claim is_accounted_for(entries, entries.size, result)

  known = Set.of(entries.map(entry => entry.notice.reference))
  var ignored = List<Ignored>(), issued = Set<Text>()
  for at, entry in entries {
    invariant every name: Text { issued.has(name) == is_issued_before(entries, at, name) }

    source = entry.notice.reference
    for target in entry.reading.cancels {
      if issued.has(target) { continue }
      ignored.push(Ignored { source, target, fault: fault_of(source, target, known.has(target)) })
    }

    issued.add(source)
  }

  ignored
}

// The notice `source` has a cancellation phrase and mentions `target`, which stays uncancelled.
pub data Doubt { source: Text, target: Text }

// Whether the reference is that of a notice before `entries[at]` that nothing in the day cancels.
pub spec fn stands_before(entries: [Entry], at: Int, reference: Str) -> Bool {
  any earlier in 0..at {
    entries[earlier].notice.reference == reference and not is_cancelled(entries, earlier)
  }
}

spec fn is_founded(entries: [Entry], doubt: Doubt) -> Bool {
  any at in 0..entries.size {
    entries[at].notice.reference == doubt.source
      and entries[at].reading.mentions.has(doubt.target)
      and stands_before(entries, at, doubt.target)
  }
}

spec fn raises(doubts: [Doubt], source: Str, target: Str) -> Bool {
  any doubt in doubts { doubt.source == source and doubt.target == target }
}

// Whether each mention of an uncancelled, earlier notice in the first `count` entries is raised.
spec fn raises_all(entries: [Entry], count: Int, doubts: [Doubt]) -> Bool {
  every at in 0..count {
    every target in entries[at].reading.mentions {
      if stands_before(entries, at, target) { raises(doubts, entries[at].notice.reference, target) }
    }
  }
}

// Returns the mentions that may have been meant as cancellations, in the order of issue.
pub fn find_doubts(entries: [Entry]) -> List<Doubt> {
  claim every doubt in result { is_founded(entries, doubt) }
  claim raises_all(entries, entries.size, result)

  cancellers = find_cancellers(entries)
  var doubts = List<Doubt>(), standing = Set<Text>()
  for at, entry in entries {
    invariant every name: Text { standing.has(name) == stands_before(entries, at, name) }
    invariant every doubt in doubts { is_founded(entries, doubt) }

    source = entry.notice.reference
    for target in entry.reading.mentions {
      if standing.has(target) { doubts.push(Doubt { source, target }) }
    }

    if cancellers[at] is none { standing.add(source) }
  }

  doubts
}
