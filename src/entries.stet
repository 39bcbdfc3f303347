// A notice, with what its body was found to say.
import ./notices { Notice }
import ./phrases { Class, PhraseList, Reading }

pub data Entry {
  notice: Notice,
  class: Class,
  cancels: List<Text>,    // the references that it says it cancels, whether or not they exist
  lacks_reference: Bool,  // it has a cancellation phrase that no reference follows
}

pub fn interpret(notice: Notice, phrases: PhraseList) -> Entry {
  Reading { class, cancels, lacks_reference } = phrases.read(notice.body)
  Entry { notice, class, cancels, lacks_reference }
}
