// A notice, with what its body was found to say.
import ./notices { Notice }
import ./phrases { Class, PhraseList, Reading }

pub data Entry {
  notice: Notice,
  class: Class,
  cancels: List<Text>,  // the references that it says it cancels, whether or not they exist
  mentions: List<Text>,  // the references in its body, if it has a cancellation phrase
  lacks_reference_after: Bool,  // it has a `cancel:` phrase with no reference after it
  lacks_reference_before: Bool,  // it has a `cancelled:` phrase with no reference before it
}

// The entries in the order of issue, and what else was noticed in reading their files.
pub data Day { entries: List<Entry>, may_be_cut_off: Bool, lacks_phrases: Bool }

pub spec fn has_distinct_references(entries: [Entry]) -> Bool {
  every later in 0..entries.size {
    every earlier in 0..later {
      entries[earlier].notice.reference != entries[later].notice.reference
    }
  }
}

pub fn interpret(notice: Notice, phrases: PhraseList) -> Entry {
  spec reading = phrases.read(notice.body)
  claim result.notice == notice and result.class == reading.class
  claim result.cancels == reading.cancels and result.mentions == reading.mentions
  claim result.lacks_reference_after == reading.lacks_reference_after
  claim result.lacks_reference_before == reading.lacks_reference_before

  Reading { class, cancels, mentions, lacks_reference_after, lacks_reference_before } =
    phrases.read(notice.body)
  Entry { notice, class, cancels, mentions, lacks_reference_after, lacks_reference_before }
}
