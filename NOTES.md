# Notes

## Open questions about the spec
None.

## Rules that must always hold
1. A notice that a later one cancels, alone or in a list, never appears as active.
2. No other notice goes missing. The list shows each once, unless `--at` is outside its window. A
   briefing shows each notice that touches a stop exactly once under it, as removed if it's
   cancelled and as active if it isn't, and lists no other there except after "by".
3. A cancellation that names an unknown reference, or a notice issued after it, is reported and has
   no effect.
4. Phrases match regardless of case. Where they overlap, the longest decides, and a tie goes to the
   one listed first. A notice that matches no phrase is shown as an advisory.
5. Nothing is played down. A closure stays one if its notice also mentions something milder
   elsewhere, and a flight's heading is never milder than one of its active notices.
6. Each airfield's or stop's active notices are shown together, with the strongest class first.
7. I'm never given a list or a briefing that only looks complete. Every stop and every word of a
   body is used, or else I'm told that a line is bad. A line is always bad if it holds a NUL, if
   it's indented but begins like a notice, or if it's a phrase with a `#` that isn't before a digit.
8. A wrapped body has the same class, and cancels the same notices, as its words on one line,
   unless I'm told that a line is bad.
9. I'm told of each sign that a file is incomplete: no phrase or no notice was read, the last notice
   has no line break, or a body holds what looks like another notice's window.
10. I'm told when a cancellation may be a mistake: its notice mentions an earlier one that stays
    uncancelled, it removes a notice at another airfield, or it hasn't started by `--at` and removes
    a notice that's valid then.
11. A warning never changes the list or a briefing.

## Other rules
**Files and options**
- An option that's given twice is refused.
- All the files are UTF-8, and may begin with a byte order mark. A line of any whitespace is blank,
  and is skipped. The notices and the flights have no comments, so that a stray `#` can't hide one.
- Only LF or CR LF ends a line. Any other break inside one, such as a bare CR, a form feed or
  U+2028, makes it a bad line. At either end of a line, it's trimmed like a space.
- A bad line is given its number in the file and one reason, the first that applies: it holds a NUL,
  it isn't UTF-8, it has a break inside it, it's indented and looks like a new notice, or it has no
  notice to continue.
- Bad lines among the flights are reported even if the phrases or the notices are bad too, after
  theirs.
- References, airfields, flights and roles are read regardless of case. All but the roles are
  printed in capitals.
- A window or a stop includes its first and its last minute. One that ends before it starts is a bad
  line. A stop can't end with `PERM`, and a flight's name is letters and digits.
- A notice with no body on its first line is a bad line. So a file that's cut off before a body is
  refused, as is one that's cut inside a character.

**Wrapped bodies**
- Only a space or a tab makes a continuation. A line that begins with other whitespace, such as a
  no-break space, is trimmed and read as a notice's first line. Indenting means nothing in the
  phrases or the flights.
- A continuation at the top of the file or straight after a blank line is a bad line. One isn't
  reported merely because the line above it is bad, so of several in a row with nothing to continue,
  only the first is. One with a fault of its own always is.
- An indented line begins like a notice if it has a reference, an airfield and then a word that
  starts with four digits, `-`, one or two digits and `-`. It's judged as it's written, so that date
  has only the digits 0 to 9, and no invisible character.

**Matching phrases**
- A phrase doesn't match inside a word, so "ice" isn't found in "service", nor "crane" in "cranes".
  A combining accent or vowel sign counts as a letter, there and next to a reference. A letter next
  to a digit is a break between words, so "clsd" matches in "RWY27CLSD".
- In a body or a phrase, the hyphens U+2010 and U+2011 are read as `-`. An invisible character, such
  as a soft hyphen or a zero-width space, is read as if it weren't there. So it neither splits a
  word nor stands for a space, and it may come between a phrase's `#` and its digit, which is one of
  0 to 9.
- A phrase's length is its number of characters, once its case and spacing are evened out.
- A phrase may be listed twice, and then the first line counts. If a phrase overlaps itself, the
  earlier match counts. A match that has lost to a longer one can't overrule a third.
- The example list has "canceled" wherever it has "cancelled", but the label is always `cancelled:`.
  It leaves out "withdrawn", which is mostly said of equipment.

**Cancellations**
- Spaces, `:`, `#` and `(` may stand between a `cancel:` phrase and its first reference. That has to
  be a whole word, apart from closing punctuation, so "cancels A1's limit" leaves A1 alone. A space,
  `,`, `;` or `&` ends that word. Only spaces may stand between a reference and a `cancelled:`
  phrase.
- A list's other references, one before a `cancelled:` phrase, and a mention are whole runs of
  letters, digits, `/` and `-`. A list ends before "A2's" or "A2.5", though both mention A2.
- A cancellation phrase that's overruled cancels nothing, and raises no warning.
- A notice that cancels another is itself listed, with the class that its other phrases give it.
- Cancelling a notice twice isn't in itself reported.

**The list and the briefing**
- A window decides what's shown only with `--at` or `--flights`. The clock is never read.
- The list's airfields are in alphabetical order, and one with no active notice is left out. An
  empty list prints "No active notices."
- Notices of one class are in the order of issue, and so are a stop's removed notices. The notice
  after "by" may be at another airfield, not yet valid or itself cancelled.
- Flights are in the order that they first appear, and each one's stops keep their order, whatever
  their times. A line that's repeated is a second stop. With no stops, a briefing is "No flights."
- A tab in a body is printed as a space, and any other control character that a line may hold as
  U+FFFD.

**Warnings**
- Each kind is in the order of issue, and then by the other notice's reference as text. A notice's
  "after it" comes straight before its "before it".
- Each is given once, even if its notice is cancelled or another cancels the same target. Only the
  one of a cancellation that hasn't started depends on `--at`.
- A list of only comments has no phrases. A day whose notices are all cancelled or outside `--at`
  isn't empty, and an empty file of flights raises no warning.
- Blank text after the notices' last LF needs no line break, and nor does the last line of the
  phrases or the flights.
- A window inside a body is looked for in the text as it's written. So a time with a typeset hyphen,
  an invisible character or punctuation attached isn't one.
