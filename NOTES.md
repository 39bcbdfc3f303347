# Notes

## Open questions about the spec
None.

## Rules that must always hold
1. A notice that a later one cancels, alone or in a list, never appears as active.
2. No other notice goes missing. The list shows each once, unless `--at` is outside its window. A
   briefing shows each notice that touches a stop exactly once under it, as removed if it's
   cancelled and as active if it isn't, and lists no other there except after "by".
3. A cancellation that names an unknown reference, or a notice issued after it, is reported and has
   no effect.
4. Phrases match regardless of case. Where they overlap, the longest decides, and a tie goes to the
   one listed first. A notice that matches no phrase is shown as an advisory.
5. Nothing is played down. A closure stays one if its notice also mentions something milder
   elsewhere, and a flight's heading is never milder than one of its active notices.
6. Each airfield's or stop's active notices are shown together, with the strongest class first.
7. I'm never given a list or a briefing that only looks complete. Every stop and every word of a
   body is used, or else I'm told that a line is bad. A line is always bad if it holds a NUL, if
   it's indented but begins like a notice, or if it's a phrase with a `#` that isn't before a digit.
8. A wrapped body has the same class, and cancels the same notices, as its words on one line,
   unless I'm told that a line is bad.
9. I'm told of each sign that a file is incomplete: no phrase or no notice was read, the last notice
   has no line break, or a body holds what looks like another notice's window.
10. I'm told when a cancellation may be a mistake: its notice mentions an earlier one that stays
    uncancelled, it removes a notice at another airfield, or it hasn't started by `--at` and removes
    a notice that's valid then.
11. A warning never changes the list or a briefing.

## Other rules
- Length settles only phrases that overlap. Among the rest the strongest class decides, so "RWY CLSD
  due to bird activity" is a closure.
- The order of the file is the order of issue. References and validity windows play no part in it.
- A validity window decides what's shown only with `--at` or `--flights`. Without them, the whole
  day's notices are shown. The clock is never read.
- A cancellation doesn't wait for its own window. One that's valid from 18:00 also removes its
  target at 12:00, with a warning. One whose window has ended still removes it, with none.
- A phrase doesn't match inside a word, so "ice" isn't found in "service", nor "crane" in "cranes".
  A combining accent or vowel sign counts as a letter, there and next to a reference.
- A notice that cancels another is itself listed, with the class that its other phrases give it.
- The example list has "canceled" wherever it has "cancelled". The label is always `cancelled:`.
- A cancellation counts in the middle of a sentence too, as in "May cancel A1", and that's no reason
  for a warning.
- A list that ends at a comma is cancelled whole, whatever follows the comma.
- Only a notice with a cancellation phrase raises a doubt, so "see A1" and "A1 withdrawn" raise
  none. The example list leaves out "withdrawn", which is mostly said of equipment.
- Cancelling a cancellation brings nothing back. Cancelling a notice twice isn't in itself reported.
- Spaces, `:`, `#` and `(` may stand between a `cancel:` phrase and its first reference. That has to
  be a whole word, apart from closing punctuation, so "cancels A1's limit" leaves A1 alone. A space,
  `,`, `;` or `&` ends that word.
- A list's other references, and one before a `cancelled:` phrase, are whole runs of letters,
  digits, `/` and `-`. "A2's" and "A2.5" aren't references, so a list ends before them.
- Warnings of a missing reference are in the order of issue, with a notice's "after it" straight
  before its "before it".
- A letter next to a digit is a break between words, so "clsd" matches in "RWY27CLSD". A phrase
  matches inside a reference too.
- An invisible character in a body or a phrase, such as a soft hyphen or a zero-width space, is read
  as if it weren't there. So it neither splits a word nor stands for a space, and
  it may come between a phrase's `#` and its digit.
- In a body or a phrase, the hyphens U+2010 and U+2011 are read as `-`. A dash such as `–` isn't,
  so it's no part of a reference.
- A window inside a body is looked for in the text as it's written, as a notice's own is read. So a
  time with a typeset hyphen, an invisible character or punctuation attached isn't one.
- A phrase's length is its number of characters, once its case and spacing are evened out. Accents
  count, so "ferme" doesn't match "fermé".
- If a phrase overlaps itself, the earlier match counts. A match that has lost to a longer one can't
  overrule a third.
- A phrase may be listed twice, and then the first line counts.
- References and airfields are compared regardless of case, and printed in capitals.
- The list's airfields are in alphabetical order, and notices of one class are in the order of
  issue. An airfield with no active notice is left out, and an empty list prints "No active
  notices."
- A window includes its first and its last minute. One that ends before it starts is a bad line.
- All the files are UTF-8, and their blank lines are skipped, though one ends a notice. The notices
  and the flights have no comments, so that a stray `#` can't hide one. A notice with no body on its
  first line is a bad line.
- Only a space or a tab makes a continuation. A line that begins with other whitespace, such as a
  no-break space, is trimmed and read as a notice's first line. A line of any whitespace is blank.
- A continuation isn't reported merely because the line above it is bad. So of several in a row with
  nothing to continue, only the first is. One with a fault of its own always is.
- A bad line is given one reason, the first that applies: it holds a NUL, it isn't UTF-8, it has a
  break inside it, it's indented and looks like a new notice, or it has no notice to continue.
- The start of an indented line is judged as it's written, as a notice's own fields are read. So its
  date has only the digits 0 to 9 and `-`, and no invisible character.
- Only LF or CR LF ends a line. Any other break inside one, such as a bare CR, a form feed or
  U+2028, makes it a bad line. At either end of a line, it's trimmed like a space.
- A file that's cut off before a notice's body, or inside a character, ends in a bad line. It's
  refused like any other, with exit 2.
- A tab in a body is printed as a space, and any other control character that a line may hold as
  U+FFFD.
- An option that's given twice is refused, so there is one phrase list, and at most one time or one
  file of flights.
- A flight's stops needn't be in order of time, and a line that's repeated is a second stop.
- A notice names an airfield only in its airfield field. A mention in a body doesn't count.
- Bad lines among the flights are reported even if the phrases or the notices are bad too, after
  theirs.
