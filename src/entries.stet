// A notice, with what its body was found to say.
import ./notices { Notice }
import ./phrases { Class, PhraseList }

// `cancels` has the references that the body says it cancels, whether or not they exist.
pub data Entry { notice: Notice, class: Class, cancels: List<Text> }

pub fn interpret(notice: Notice, phrases: PhraseList) -> Entry {
  reading = phrases.read(notice.body)
  Entry { notice, class: reading.class, cancels: reading.cancels }
}
