// The configured phrases, and what they make of a notice's body. Their file has one on each line:
//
//     closure: RWY CLSD
//     cancel: cancels
//     cancelled: is cancelled
import unicode
import extra/multi_search
import ./lines { BadLine, BadLines, Refusal }
import ./overlaps { Hit }
import ./wording

const max_char_bytes = 4

// The class with the lowest rank is the strongest.
pub table Class | rank: Int {
  closure       | 1
  hazard        | 2
  advisory      | 3
}

// This doesn't use the ranks, so that claims can check them.
pub spec fn is_as_strong(class: Class, other: Class) -> Bool {
  class is :closure or other is :advisory or class == other
}

// What a body says. `cancels` and `mentions` are sorted, and have no repeats.
pub data Reading {
  class: Class,
  cancels: List<Text>,  // the references that it says it cancels, whether or not they exist
  mentions: List<Text>,  // the references in it, if it has a cancellation phrase
  lacks_reference_after: Bool,  // it has a `cancel:` phrase with no reference after it
  lacks_reference_before: Bool,  // it has a `cancelled:` phrase with no reference before it
}

// Where a cancellation phrase has its references.
type Side = after | before

type Meaning = class(Class) | cancellation(Side)
type Phrase { meaning: Meaning, length: Size }

// The searcher's needles are the phrases' folded texts, in the same order.
pub type PhraseList { phrases: List<Phrase>, searcher: multi_search.Searcher }

pub fn PhraseList.is_empty(self) -> Bool { @phrases.is_empty() }

// The text as a reader sees it: every hyphen is "-", and the likes of soft hyphens and zero-width
// spaces aren't there.
fn as_seen(text: Str) -> Text {
  if text.is_ascii() { return text }

  var seen = ""
  for char in text.chars {
    if unicode.is_default_ignorable(char) { continue }
    seen.push_char(if char is '\u{2010}' | '\u{2011}' { '-' } else { char })
  }

  seen
}

// The form in which phrases and bodies are compared: one case, and single spaces between words.
// The searcher could ignore case by itself, but only that of ASCII letters.
fn fold(text: Str) -> Text { unicode.words(unicode.name_key(as_seen(text))).join(" ") }

fn parse_meaning(label: Str) -> Meaning? {
  match label {
    "cancel" => :cancellation(:after)
    "cancelled" => :cancellation(:before)
    else => :class(try Class.from_name(label))
  }
}

spec fn has_hash_only_before_digits(text: [u8]) -> Bool {
  every at in 0..text.size {
    if text[at] == '#' { text.get(at + 1) is some('0'..='9') }
  }
}

// Whether a `#` starts a comment, and not a number as in "stand #4".
fn has_comment(text: [u8]) -> Bool {
  claim result == not has_hash_only_before_digits(text)

  for at, byte in text {
    if byte == '#' and text[at + 1..] is not ['0'..='9', ..] { return true }
  }

  false
}

pub fn parse(file: [u8]) -> PhraseList {
  // A comment is never searched for as if it were part of a phrase.
  claim before multi_search.compile(sought, _, _) {
    every text in sought { has_hash_only_before_digits(text) }
  }

  // Only blank lines and comments give no phrase.
  claim if succeeds {
    result.is_empty()
      == every lines.text_of(_) returned text { text.is_empty() or text.starts_with("#") }
  }

  var phrases = List<Phrase>(), needles = List<Text>(), last_line = 0
  lines.each_line(file, (number, line, _) => {
    invariant every text in needles { has_hash_only_before_digits(text.bytes) }

    if line.starts_with("#") { return }

    (label, some(written)) = line.cut(':')
      else fail Refusal { reason: "expected a line such as \"closure: RWY CLSD\"" }
    meaning = parse_meaning(fold(label)) else fail Refusal {
      reason: "\"{label}\" isn't closure, hazard, advisory, cancel or cancelled",
    }

    text = fold(written)
    if text.is_empty() { fail Refusal { reason: "the phrase is empty" } }
    if has_comment(text) { fail Refusal { reason: "a comment needs a line of its own" } }

    phrases.push(Phrase { meaning, length: text.char_count() })
    needles.push(text)
    last_line = number
  })

  // The kind :longest would prefer a short phrase to a longer one that starts inside it.
  searcher = multi_search.compile(needles.map(text => text.bytes), :overlapping, ignore_case: false)
    else fail BadLines { lines: [BadLine { number: last_line, reason: "the list is too large" }] }
  PhraseList { phrases, searcher }
}

// Whether `at` is between two letters or two digits. "RWY09" is two words.
fn is_inside_word(text: Str, at: Size) -> Bool {
  before = text[..at].last_bytes(max_char_bytes).char_list().last() else return false
  (after, _) = text.bytes.decode_char(at) else return false
  (wording.is_alphabetic(before) and wording.is_alphabetic(after))
    or (unicode.is_digit(before) and unicode.is_digit(after))
}

// Returns every place where a phrase stands as whole words in a folded text.
fn PhraseList.find_all(self, text: Str) -> List<Hit> {
  claim every hit in result { hit.end <= text.size }

  var hits = List<Hit>()
  @searcher.each_end(text.bytes, (end, phrase) => {
    start = end - @searcher.needle_size(phrase)
    if not is_inside_word(text, start) and not is_inside_word(text, end) {
      hits.push(Hit { start, end, length: @phrases[phrase].length, phrase })
    }
  })

  hits
}

// Returns the references that a cancellation phrase names.
fn cancelled_beside(text: Str, phrase: Hit, side: Side) -> List<Text> {
  claim every name in result { wording.is_written_in(text.bytes, name.bytes) } by {
    if side is :after {
      wording.written_in_whole(text.bytes, phrase.end, text.size, name.bytes)
    } else {
      // The prover can do without this, but it shows that both sides have the same reason.
      wording.written_in_whole(text.bytes, 0, phrase.start, name.bytes)
    }
  }

  match side {
    :after => wording.cancelled_at_start(text[phrase.end..])
    :before => wording.cancelled_at_end(text[..phrase.start])
  }
}

fn strongest(classes: [Class]) -> Class {
  claim (result is :closure) == classes.has(:closure)
  claim (result is :hazard) == (classes.has(:hazard) and not classes.has(:closure))

  classes.min_by(class => class.rank) else :advisory
}

spec fn PhraseList.means(self, hit: Hit, meaning: Meaning) -> Bool {
  @phrases.get(hit.phrase) is some(phrase) and phrase.meaning == meaning
}

spec fn PhraseList.has_meaning(self, hits: [Hit], meaning: Meaning) -> Bool {
  any hit in hits { @means(hit, meaning) }
}

// Whether `rival` isn't a closure, overlaps `hit` and is at least as long.
spec fn PhraseList.may_play_down(self, rival: Hit, hit: Hit) -> Bool {
  not @means(rival, :class(:closure))
    and rival.start < hit.end
    and hit.start < rival.end
    and rival.length >= hit.length
}

// Whether one of the hits is a cancellation phrase that names the reference.
spec fn PhraseList.names(self, text: Str, hits: [Hit], reference: Str) -> Bool {
  any hit in hits { @targets(text, hit).has(reference) }
}

spec fn PhraseList.has_cancellation(self, hits: [Hit]) -> Bool {
  @has_meaning(hits, :cancellation(:after)) or @has_meaning(hits, :cancellation(:before))
}

// Whether one of the hits is a cancellation phrase that reads this side, and names no reference.
spec fn PhraseList.names_nothing(self, text: Str, hits: [Hit], side: Side) -> Bool {
  any hit in hits {
    @means(hit, :cancellation(side)) and @targets(text, hit).is_empty()
  }
}

// The references that a hit cancels.
spec fn PhraseList.targets(self, text: Str, hit: Hit) -> List<Text> {
  if @means(hit, :cancellation(:after)) { return wording.cancelled_at_start(text[hit.end..]) }
  if @means(hit, :cancellation(:before)) { return wording.cancelled_at_end(text[..hit.start]) }
  []
}

pub fn PhraseList.read(self, body: Str) -> Reading {
  spec folded = fold(body)
  spec found = @find_all(folded)
  spec counted = overlaps.resolve(found, folded.size)

  // The class is the strongest among the matches that count, or else advisory.
  claim (result.class is :closure) == @has_meaning(counted, :class(:closure))
  claim (result.class is :hazard)
    == (@has_meaning(counted, :class(:hazard)) and not @has_meaning(counted, :class(:closure)))

  // Nothing elsewhere in the body can play a closure down.
  claim result.class is :closure or every hit in found {
    if @means(hit, :class(:closure)) {
      any rival in found { @may_play_down(rival, hit) }
    }
  }

  // It cancels what its cancellation phrases name, and nothing else.
  claim every reference: Text {
    result.cancels.has(reference) == @names(folded, counted, reference)
  }

  // It never cancels a notice whose reference isn't written in the body.
  claim every reference in result.cancels { wording.is_written_in(folded.bytes, reference.bytes) }

  claim result.lacks_reference_after == @names_nothing(folded, counted, :after)
  claim result.lacks_reference_before == @names_nothing(folded, counted, :before)

  // Its mentions are read whenever a cancellation phrase counts, even one that names nothing.
  claim if @has_cancellation(counted) {
    result.mentions == wording.mentions(folded)
  } else {
    result.mentions.is_empty()
  }

  text = fold(body)
  var classes = List<Class>(), cancels = Set<Text>(), has_cancellation = false
  var lacking = List<Side>()  // the side of each phrase that has no reference there
  hits = overlaps.resolve(@find_all(text), text.size)
  prove @has_meaning(hits, :class(:closure)) or every hit in found {
    if @means(hit, :class(:closure)) {
      any rival in found { @may_play_down(rival, hit) }
    }
  }

  for next, hit in hits {
    invariant every class: Class {
      classes.has(class) == @has_meaning(hits[..next], :class(class))
    }

    invariant every name: Text { cancels.has(name) == @names(text, hits[..next], name) }
    invariant every name: Text {
      if cancels.has(name) { wording.is_written_in(text.bytes, name.bytes) }
    }

    invariant every side: Side {
      lacking.has(side) == @names_nothing(text, hits[..next], side)
    }

    invariant has_cancellation == @has_cancellation(hits[..next])

    match @phrases[hit.phrase].meaning {
      :class(class) => classes.push(class)
      :cancellation(side) => {
        targets = cancelled_beside(text, hit, side)
        prove targets == @targets(text, hit)
        if targets.is_empty() { lacking.push(side) }
        cancels.extend(targets)
        has_cancellation = true
      }
    }
  }

  sorted_cancels = cancels.keys().sorted()
  prove every name: Text { sorted_cancels.has(name) == cancels.has(name) }
  Reading {
    class: strongest(classes),
    cancels: sorted_cancels,
    mentions: if has_cancellation { wording.mentions(text) } else { [] },
    lacks_reference_after: lacking.has(:after),
    lacks_reference_before: lacking.has(:before),
  }
}
