// Works out which notices the dispatcher sees, and in what order.
import ./cancellations
import ./entries { Entry }

// Returns the day's active notices by airfield, then by class, and then in the order of issue.
pub fn active(day: [Entry]) -> List<Entry> {
  cancelled = cancellations.find_cancelled(day)
  var shown = List<Entry>()
  for index, entry in day {
    if not cancelled[index] { shown.push(entry) }
  }

  shown.sort_by(entry => (entry.notice.airfield[..], entry.class.rank))
  shown
}
