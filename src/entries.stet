// A notice, with what its body was found to say.
import ./notices { Notice }
import ./phrases { Class, PhraseList, Reading }

pub data Entry {
  notice: Notice,
  class: Class,
  cancels: List<Text>,  // the references that it says it cancels, whether or not they exist
  mentions: List<Text>,  // the references in its body, if it has a cancellation phrase
  lacks_reference_after: Bool,  // it has a `cancel:` phrase with no reference after it
  lacks_reference_before: Bool,  // it has a `cancelled:` phrase with no reference before it
}

pub fn interpret(notice: Notice, phrases: PhraseList) -> Entry {
  Reading { class, cancels, mentions, lacks_reference_after, lacks_reference_before } =
    phrases.read(notice.body)
  Entry { notice, class, cancels, mentions, lacks_reference_after, lacks_reference_before }
}
