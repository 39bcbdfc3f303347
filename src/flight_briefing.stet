// Works out which notices the dispatcher sees at each stop of each flight.
import ./cancellations
import ./entries { Entry }
import ./flights { Stop }
import ./notices { Notice }
import ./phrases { Class, is_as_strong }
import ./times { Time }

// A notice can be under any number of stops, so these borrow it from the day.
pub data Removal { notice: read Notice, canceller: read Notice }

pub data StopBriefing {
  stop: Stop,
  is_airfield_named: Bool,   // the day has a notice at this airfield, at any time
  active: List<read Entry>,  // by class, and then in the order of issue
  removed: List<Removal>,    // in the order of issue
}

pub data FlightBriefing { flight: Text, strongest: Class?, stops: List<StopBriefing> }

spec fn touches(notice: Notice, stop: Stop) -> Bool {
  notice.airfield == stop.airfield and any time: Time {
    stop.start.moment <= time.moment <= stop.end.moment and times.is_valid_at(notice.window, time)
  }
}

// The positions of the day's notices at the airfield, among the first `count`.
spec fn positions_at(entries: [Entry], count: Int, airfield: Str) -> List<Int> {
  range_list(0, min(count, entries.size)).filter(at => entries[at].notice.airfield == airfield)
}

// Whether `entries[at]` touches the stop, and either is or isn't cancelled.
spec fn is_picked(entries: [Entry], at: Int, stop: Stop, is_cancelled: Bool) -> Bool {
  0 <= at < entries.size
    and touches(entries[at].notice, stop)
    and cancellations.is_cancelled(entries, at) == is_cancelled
}

// The positions of such notices, among the first `count`.
spec fn touching(entries: [Entry], count: Int, stop: Stop, is_cancelled: Bool) -> List<Int> {
  range_list(0, min(count, entries.size)).filter(at => is_picked(entries, at, stop, is_cancelled))
}

// Searching only the stop's airfield misses nothing.
proof fn airfield_is_enough(entries: [Entry], count: Int, stop: Stop, is_cancelled: Bool) {
  require count <= entries.size
  claim touching(entries, count, stop, is_cancelled)
    == positions_at(entries, count, stop.airfield)
      .filter(at => is_picked(entries, at, stop, is_cancelled))

  if count > 0 { airfield_is_enough(entries, count - 1, stop, is_cancelled) }
}

spec fn is_removal_of(removal: Removal, entries: [Entry], at: Int) -> Bool {
  0 <= at < entries.size and removal.notice == entries[at].notice and any first in 0..entries.size {
    cancellations.is_first_to_cancel(entries, at + 1, removal.notice.reference, first)
      and removal.canceller == entries[first].notice
  }
}

spec fn has_each_active(briefed: StopBriefing, entries: [Entry]) -> Bool {
  is_permutation(
    briefed.active,
    touching(entries, entries.size, briefed.stop, false).map(at => entries[at]),
  )
}

spec fn are_removals_of(removed: [Removal], entries: [Entry], positions: [Int]) -> Bool {
  removed.size == positions.size
    and every at in 0..positions.size { is_removal_of(removed[at], entries, positions[at]) }
}

spec fn is_in_order(briefed: StopBriefing, entries: [Entry]) -> Bool {
  rows = briefed.active
  every below in 0..rows.size {
    every above in 0..below {
      is_as_strong(rows[above].reading.class, rows[below].reading.class)
        and (rows[above].reading.class != rows[below].reading.class
          or appears_before(entries, rows[above], rows[below]))
    }
  }
}

spec fn is_complete(briefed: StopBriefing, entries: [Entry]) -> Bool {
  has_each_active(briefed, entries)
    and is_in_order(briefed, entries)
    and are_removals_of(
      briefed.removed,
      entries,
      touching(entries, entries.size, briefed.stop, true),
    )
    and briefed.is_airfield_named
      == any entry in entries { entry.notice.airfield == briefed.stop.airfield }
}

// Whether each notice that touches the stop is active there, unless some notice names it as
// cancelled. This follows from `is_complete`, but uses neither `is_cancelled` nor `touching`, so it
// would catch a slip in those that the code shared.
spec fn loses_none(briefed: StopBriefing, entries: [Entry]) -> Bool {
  every entry in entries {
    if touches(entry.notice, briefed.stop) and not briefed.active.has(entry) {
      any other in entries { other.reading.cancels.has(entry.notice.reference) }
    }
  }
}

// Whether the class is the strongest among the stops' active notices, or none if they have none.
spec fn is_strongest(strongest: Class?, stops: [StopBriefing]) -> Bool {
  class = strongest else return every stop in stops { stop.active.is_empty() }
  (any stop in stops {
    any entry in stop.active { entry.reading.class == class }
  })
    and every stop in stops {
      every entry in stop.active { is_as_strong(class, entry.reading.class) }
    }
}

// Returns the positions of each airfield's notices, so that a stop needn't search the whole day.
fn index_airfields(entries: [Entry]) -> Map<Text, List<Int>> {
  claim every airfield: Text {
    (result.get(airfield) else []) == positions_at(entries, entries.size, airfield)
  }

  var positions = Map<Text, List<Int>>()
  for at, entry in entries {
    invariant every airfield: Text {
      (positions.get(airfield) else []) == positions_at(entries, at, airfield)
    }

    positions.get_or_insert(entry.notice.airfield, []).push(at)
  }

  positions
}

// `positions` are those of the notices at the stop's airfield.
fn brief_stop(stop: Stop, entries: [Entry], cancellers: [Int?], positions: [Int]) -> StopBriefing {
  from entries
  proved require cancellations.are_cancellers(cancellers, entries)
  proved require positions == positions_at(entries, entries.size, stop.airfield)
  claim result.stop == stop and is_complete(result, entries) and loses_none(result, entries)

  var active = List<read Entry>(), removed = List<Removal>()
  for next, at in positions {
    invariant active == positions[..next]
      .filter(done => is_picked(entries, done, stop, false))
      .map(done => entries[done])
    invariant are_removals_of(
      removed,
      entries,
      positions[..next].filter(done => is_picked(entries, done, stop, true)),
    )
    invariant every kept in active {
      any done in 0..next { kept == entries[positions[done]] }
    }

    invariant every below in 0..active.size {
      every above in 0..below { appears_before(entries, active[above], active[below]) }
    }

    prove 0 <= at < entries.size and entries[at].notice.airfield == stop.airfield
    prove every done in 0..next { 0 <= positions[done] < at }
    prove entries[at].notice.window.overlaps(stop.start, stop.end)
      == touches(entries[at].notice, stop)
    if not entries[at].notice.window.overlaps(stop.start, stop.end) { continue }
    match cancellers[at] {
      none => active.push(entries[at])
      some(first) =>
        removed.push(Removal { notice: entries[at].notice, canceller: entries[first].notice })
    }
  }

  proof airfield_is_enough(entries, entries.size, stop, false)
  proof airfield_is_enough(entries, entries.size, stop, true)
  prove active == touching(entries, entries.size, stop, false).map(at => entries[at])
  prove are_removals_of(removed, entries, touching(entries, entries.size, stop, true))
  active.sort_by(entry => entry.reading.class.rank)

  // Sorting loses nothing.
  prove is_permutation(active, touching(entries, entries.size, stop, false).map(at => entries[at]))
  StopBriefing { stop, is_airfield_named: not positions.is_empty(), active, removed }
}

fn strongest_class(stops: [StopBriefing]) -> Class? {
  claim is_strongest(result, stops)

  Class.all
    .filter(class => stops.any(stop => stop.active.any(entry => entry.reading.class == class)))
    .min_by(class => class.rank)
}

// Returns a briefing for each flight, in the order that they first appear among the stops.
pub fn brief(entries: [Entry], stops: [Stop]) -> List<FlightBriefing> {
  from entries

  // Each stop is under its own flight, in order, and no flight comes twice.
  claim every stop in stops {
    any flight in result { flight.flight == stop.flight }
  }

  claim every flight in result {
    not flight.stops.is_empty()
      and flight.stops.map(briefed => briefed.stop)
        == stops.filter(stop => stop.flight == flight.flight)
  }

  claim every later in 0..result.size {
    every earlier in 0..later { result[earlier].flight != result[later].flight }
  }

  claim every flight in result {
    every briefed in flight.stops {
      is_complete(briefed, entries) and loses_none(briefed, entries)
    }
  }

  claim every flight in result { is_strongest(flight.strongest, flight.stops) }

  cancellers = cancellations.find_cancellers(entries)
  positions = index_airfields(entries)
  routes = stops.group_by(stop => stop.flight).entry_list()
  var briefings = List<FlightBriefing>()
  for next, route in routes {
    invariant briefings.size == next
    invariant every done in 0..next {
      briefings[done].flight == routes[done].key
        and briefings[done].stops.map(briefed => briefed.stop) == routes[done].value
    }

    var briefed = List<StopBriefing>()
    for at, stop in route.value {
      invariant briefed.map(done => done.stop) == route.value[..at]
      invariant every done in briefed { is_complete(done, entries) and loses_none(done, entries) }

      briefed.push(brief_stop(stop, entries, cancellers, positions.get(stop.airfield) else []))
    }

    briefings.push(FlightBriefing {
      flight: route.key,
      strongest: strongest_class(briefed),
      stops: briefed,
    })
  }

  briefings
}
