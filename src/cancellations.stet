// What a day's cancellations do. A day's entries are always in the order of issue.
import ./entries { Entry, has_distinct_references }
import ./notices { Notice }

// Whether a notice that was issued after `day[at]` cancels it. That notice may be cancelled in its
// turn, which brings nothing back.
pub spec fn is_cancelled(day: [Entry], at: Int) -> Bool {
  any later in at + 1..day.size { day[later].cancels.has(day[at].notice.reference) }
}

// Whether `day[first]` is the first entry from `start` on that says it cancels the reference.
pub spec fn is_first_to_cancel(day: [Entry], start: Int, reference: Str, first: Int) -> Bool {
  0 <= start <= first < day.size
    and day[first].cancels.has(reference)
    and every other in start..first { not day[other].cancels.has(reference) }
}

pub spec fn are_cancellers(cancellers: [Int?], day: [Entry]) -> Bool {
  cancellers.size == day.size and every at in 0..day.size {
    match cancellers[at] {
      none => not is_cancelled(day, at)
      some(first) => is_first_to_cancel(day, at + 1, day[at].notice.reference, first)
    }
  }
}

// Gives for each entry the position of the first that cancels it, or none if it isn't cancelled.
pub fn find_cancellers(day: [Entry]) -> List<Int?> {
  claim result.size == day.size
  claim every at in 0..day.size { (result[at] is not none) == is_cancelled(day, at) }
  claim every at in 0..day.size {
    if result[at] is some(first) {
      is_first_to_cancel(day, at + 1, day[at].notice.reference, first)
    }
  }

  var cancellers: List<Int?> = List.filled(day.size, none), next_to_name = Map<Text, Int>()
  for at, entry in reverse day {
    invariant every name: Text {
      next_to_name.has(name) == any later in at..day.size { day[later].cancels.has(name) }
    }

    invariant every name, first in next_to_name { is_first_to_cancel(day, at, name, first) }

    cancellers[at] = next_to_name.get(entry.notice.reference)
    spec before = next_to_name
    for next, target in entry.cancels {
      invariant every name: Text {
        next_to_name.get(name)
          == if entry.cancels[..next].has(name) { some(at) } else { before.get(name) }
      }

      next_to_name[target] = at
    }
  }

  cancellers
}

// Whether `day[source]` cancels `day[target]`, though another notice may have done so first.
pub spec fn is_effective(day: [Entry], source: Int, target: Int) -> Bool {
  0 <= target < source < day.size and day[source].cancels.has(day[target].notice.reference)
}

// The notice `source` cancels `target`, which was issued before it.
pub data Effective { source: read Notice, target: read Notice }

spec fn is_in_day(day: [Entry], pair: Effective) -> Bool {
  any source in 0..day.size {
    any target in 0..source {
      is_effective(day, source, target)
        and pair.source == day[source].notice
        and pair.target == day[target].notice
    }
  }
}

spec fn has_pair(pairs: [Effective], source: Notice, target: Notice) -> Bool {
  any pair in pairs { pair.source == source and pair.target == target }
}

// Whether the pairs have each effective cancellation in the first `count` entries.
spec fn has_all_pairs(day: [Entry], count: Int, pairs: [Effective]) -> Bool {
  every source in 0..count {
    every target in 0..source {
      if is_effective(day, source, target) {
        has_pair(pairs, day[source].notice, day[target].notice)
      }
    }
  }
}

spec fn are_effective(pairs: [Effective], day: [Entry]) -> Bool {
  (every pair in pairs { is_in_day(day, pair) }) and has_all_pairs(day, day.size, pairs)
}

// Returns the cancellations that name an earlier notice, by order of issue and then by target.
pub fn find_effective(day: [Entry]) -> List<Effective> {
  from day
  proved require has_distinct_references(day)
  claim are_effective(result, day)

  var pairs = List<Effective>(), issued = Map<Text, Int>()
  for at, entry in day {
    invariant every earlier in 0..at { issued.get(day[earlier].notice.reference) == earlier }
    invariant every name, earlier in issued {
      0 <= earlier < at and day[earlier].notice.reference == name
    }

    for target in entry.cancels {
      earlier = issued.get(target) else continue
      pairs.push(Effective { source: entry.notice, target: day[earlier].notice })
    }

    issued[entry.notice.reference] = at
  }

  pairs
}

pub type Fault = unknown | issued_later | itself

// The notice `source` says that it cancels `target`, but that has no effect.
pub data Ignored { source: Text, target: Text, fault: Fault }

fn fault_of(source: Str, target: Str, is_known: Bool) -> Fault {
  if target == source { :itself } else if is_known { :issued_later } else { :unknown }
}

pub spec fn is_issued_before(day: [Entry], at: Int, reference: Str) -> Bool {
  any earlier in 0..at { day[earlier].notice.reference == reference }
}

spec fn reports(ignored: [Ignored], source: Str, target: Str) -> Bool {
  any attempt in ignored { attempt.source == source and attempt.target == target }
}

// Whether the attempt is one of the day's, and names no earlier notice.
spec fn is_ignored(day: [Entry], attempt: Ignored) -> Bool {
  any at in 0..day.size {
    day[at].notice.reference == attempt.source
      and day[at].cancels.has(attempt.target)
      and not is_issued_before(day, at, attempt.target)
  }
}

// Whether each cancellation in the first `count` entries names an earlier notice or is reported.
spec fn is_accounted_for(day: [Entry], count: Int, ignored: [Ignored]) -> Bool {
  every at in 0..count {
    every target in day[at].cancels {
      is_issued_before(day, at, target) or reports(ignored, day[at].notice.reference, target)
    }
  }
}

// Whether the fault is true of the attempt, given that it names no earlier notice.
spec fn has_right_fault(day: [Entry], attempt: Ignored) -> Bool {
  is_known = is_issued_before(day, day.size, attempt.target)
  match attempt.fault {
    :itself => attempt.target == attempt.source
    :issued_later => attempt.target != attempt.source and is_known
    :unknown => not is_known
  }
}

// Returns the cancellations that name no earlier notice.
pub fn find_ignored(day: [Entry]) -> List<Ignored> {
  claim every attempt in result { is_ignored(day, attempt) and has_right_fault(day, attempt) }
  claim is_accounted_for(day, day.size, result)

  known = Set.of(day.map(entry => entry.notice.reference))
  var ignored = List<Ignored>(), issued = Set<Text>()
  for at, entry in day {
    invariant every name: Text { issued.has(name) == is_issued_before(day, at, name) }

    source = entry.notice.reference
    for target in entry.cancels {
      if issued.has(target) { continue }
      ignored.push(Ignored { source, target, fault: fault_of(source, target, known.has(target)) })
    }

    issued.add(source)
  }

  ignored
}

// The notice `source` has a cancellation phrase and mentions `target`, which stays uncancelled.
pub data Doubt { source: Text, target: Text }

// Whether the reference is that of a notice before `day[at]` that nothing in the day cancels.
pub spec fn stands_before(day: [Entry], at: Int, reference: Str) -> Bool {
  any earlier in 0..at {
    day[earlier].notice.reference == reference and not is_cancelled(day, earlier)
  }
}

spec fn is_founded(day: [Entry], doubt: Doubt) -> Bool {
  any at in 0..day.size {
    day[at].notice.reference == doubt.source
      and day[at].mentions.has(doubt.target)
      and stands_before(day, at, doubt.target)
  }
}

spec fn raises(doubts: [Doubt], source: Str, target: Str) -> Bool {
  any doubt in doubts { doubt.source == source and doubt.target == target }
}

// Whether each mention of an uncancelled, earlier notice in the first `count` entries is raised.
spec fn raises_all(day: [Entry], count: Int, doubts: [Doubt]) -> Bool {
  every at in 0..count {
    every target in day[at].mentions {
      if stands_before(day, at, target) { raises(doubts, day[at].notice.reference, target) }
    }
  }
}

// Returns the mentions that may have been meant as cancellations, in the order of issue.
pub fn find_doubts(day: [Entry]) -> List<Doubt> {
  claim every doubt in result { is_founded(day, doubt) }
  claim raises_all(day, day.size, result)

  cancellers = find_cancellers(day)
  var doubts = List<Doubt>(), standing = Set<Text>()
  for at, entry in day {
    invariant every name: Text { standing.has(name) == stands_before(day, at, name) }
    invariant every doubt in doubts { is_founded(day, doubt) }

    source = entry.notice.reference
    for target in entry.mentions {
      if standing.has(target) { doubts.push(Doubt { source, target }) }
    }

    if cancellers[at] is none { standing.add(source) }
  }

  doubts
}
