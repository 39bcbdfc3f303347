// A notice, with what its body was found to say.
import ./notices { Notice }
import ./phrases { PhraseList, Reading }

pub data Entry { notice: Notice, reading: Reading }

// The entries in the order of issue, and what else was noticed in reading their files.
pub data Day { entries: List<Entry>, may_be_cut_off: Bool, lacks_phrases: Bool }

pub spec fn has_distinct_references(entries: [Entry]) -> Bool {
  every later in 0..entries.size {
    every earlier in 0..later {
      entries[earlier].notice.reference != entries[later].notice.reference
    }
  }
}

pub fn interpret(notice: Notice, phrases: PhraseList) -> Entry {
  claim result.notice == notice and result.reading == phrases.read(notice.body)

  Entry { notice, reading: phrases.read(notice.body) }
}
