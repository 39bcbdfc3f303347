// Works out which notices the dispatcher sees, and in what order.
import ./notices { Notice }
import ./phrases { Class, PhraseList }

// A notice, with what its body was found to say.
pub data Entry { notice: Notice, class: Class }

pub fn classify(notices: [Notice], phrases: PhraseList) -> List<Entry> {
  notices.map(notice => Entry { notice, class: phrases.classify(notice.body) })
}

// Returns the day's active notices by airfield, then by class, and then in the order of issue.
pub fn active(day: [Entry]) -> List<Entry> {
  day.sorted_by(entry => (entry.notice.airfield[..], entry.class.rank))
}
