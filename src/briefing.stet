// Works out which notices the dispatcher sees, and in what order.
import ./cancellations
import ./entries { Entry }
import ./notices { Time }

// Returns the day's active notices by airfield, then by class, and then in the order of issue.
// With no time, every window counts.
pub fn active(day: [Entry], at: Time?) -> List<Entry> {
  cancelled = cancellations.find_cancelled(day)
  var shown = List<Entry>()
  for index, entry in day {
    if cancelled[index] { continue }
    if at is some(time) and not entry.notice.window.covers(time) { continue }
    shown.push(entry)
  }

  shown.sort_by(entry => (entry.notice.airfield[..], entry.class.rank))
  shown
}
