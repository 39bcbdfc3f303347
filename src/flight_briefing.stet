// Works out which notices the dispatcher sees at each stop of each flight.
import ./cancellations
import ./entries { Entry }
import ./flights { Stop }
import ./notices { Notice }
import ./phrases { Class }

// A notice can be under any number of stops, so these borrow it from the day.
pub data Removal { notice: read Notice, canceller: read Notice }

pub data StopBriefing {
  stop: Stop,
  is_airfield_named: Bool,   // the day has a notice at this airfield, at any time
  active: List<read Entry>,  // by class, and then in the order of issue
  removed: List<Removal>,    // in the order of issue
}

pub data FlightBriefing { flight: Text, strongest: Class?, stops: List<StopBriefing> }

// Returns the positions of each airfield's notices, so that a stop needn't search the whole day.
fn index_airfields(day: [Entry]) -> Map<Text, List<Int>> {
  var positions = Map<Text, List<Int>>()
  for at, entry in day { positions.get_or_insert(entry.notice.airfield, []).push(at) }
  positions
}

// `positions` are those of the notices at the stop's airfield.
fn brief_stop(stop: Stop, day: [Entry], cancellers: [Int?], positions: [Int]) -> StopBriefing {
  from day

  var active = List<read Entry>(), removed = List<Removal>()
  for at in positions {
    if not day[at].notice.window.overlaps(stop.start, stop.end) { continue }
    match cancellers[at] {
      none => active.push(day[at])
      some(first) => removed.push(Removal { notice: day[at].notice, canceller: day[first].notice })
    }
  }

  active.sort_by(entry => entry.class.rank)
  StopBriefing { stop, is_airfield_named: not positions.is_empty(), active, removed }
}

fn strongest_class(stops: [StopBriefing]) -> Class? {
  stops.flat_map(stop => stop.active.map(entry => entry.class)).min_by(class => class.rank)
}

// Returns a briefing for each flight, in the order that they first appear among the stops.
pub fn brief(day: [Entry], stops: [Stop]) -> List<FlightBriefing> {
  from day

  cancellers = cancellations.find_cancellers(day)
  positions = index_airfields(day)
  stops.group_by(stop => stop.flight).map((flight, route) => {
    briefed =
      route.map(stop => brief_stop(stop, day, cancellers, positions.get(stop.airfield) else []))
    FlightBriefing { flight, strongest: strongest_class(briefed), stops: briefed }
  })
}
