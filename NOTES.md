# Notes

## Open questions about the spec
None.

## Rules that must always hold
1. A notice that a later one cancels, alone or in a list, never appears as active.
2. No other notice goes missing from the list: each is shown once, unless `--at` is outside its
   window. One that matches no phrase is shown as an advisory, there and in a briefing.
3. A cancellation that names an unknown reference, or a notice issued after it, is reported and has
   no effect.
4. Phrases match regardless of case. Where they overlap, the longest decides, and a tie goes to the
   one listed first.
5. A closure is never played down because the notice also mentions something milder elsewhere.
6. Each airfield's active notices are shown together, with the strongest class first. In a briefing,
   so are each stop's.
7. If a line of the input can't be read, I'm told, and never given a list that only looks complete.
8. When a cancelling notice mentions an earlier one that stays uncancelled, I'm told.
9. If the last notice has no line break, or a body holds what looks like another notice's window,
   I'm told.
10. A warning never changes the list or a briefing.
11. A phrase list with a `#` that is neither a comment line nor before a digit is refused.
12. In a briefing, every notice that touches a stop is shown under it exactly once, as removed if
    it's cancelled and as active if it isn't. No other notice is listed there, except after "by".
13. A flight's heading is never milder than one of its active notices.
14. No stop goes missing: each is in the briefing, or I'm told that its line is bad.
15. No word of a wrapped body is lost: all of it is classified and printed, or I'm told that a line
    is bad.
16. A wrapped body has the same class, and cancels the same notices, as its words on one line,
    unless I'm told that a line is bad.
17. An indented line that begins like a notice never becomes part of another's body.
18. With `--at`, a notice that's valid at that minute is listed, or a cancellation that has started
    removed it, or I'm told.
19. A file that holds a NUL is refused.
20. When a notice cancels one at another airfield, I'm told.
21. If no phrase or no notice was read, I'm told.

## Other rules
- Length settles only phrases that overlap. Among the rest the strongest class decides, so "RWY CLSD
  due to bird activity" is a closure.
- The order of the file is the order of issue. References and validity windows play no part in it.
- A validity window decides what's shown only with `--at` or `--flights`. Without them, the whole
  day's notices are shown. The clock is never read.
- A cancellation doesn't wait for its own window. One that's valid from 18:00 also removes its
  target at 12:00, with a warning. One whose window has ended still removes it, with none.
- A phrase doesn't match inside a word, so "ice" isn't found in "service", nor "crane" in "cranes".
  A combining accent or vowel sign counts as a letter, there and next to a reference.
- A notice that cancels another is itself listed, with the class that its other phrases give it.
- The example list has "canceled" wherever it has "cancelled". The label is always `cancelled:`.
- A cancellation counts in the middle of a sentence too, as in "May cancel A1", and that's no reason
  for a warning.
- A list that ends at a comma is cancelled whole, whatever follows the comma.
- Only a notice with a cancellation phrase raises a doubt, so "see A1" and "A1 withdrawn" raise
  none. The example list leaves out "withdrawn", which is mostly said of equipment.
- Cancelling a cancellation brings nothing back. Cancelling a notice twice isn't in itself reported.
- Spaces, `:`, `#` and `(` may stand between a `cancel:` phrase and its first reference. That has to
  be a whole word, apart from closing punctuation, so "cancels A1's limit" leaves A1 alone. A space,
  `,`, `;` or `&` ends that word.
- A list's other references, and one before a `cancelled:` phrase, are whole runs of letters,
  digits, `/` and `-`. "A2's" and "A2.5" aren't references, so a list ends before them.
- Warnings of a missing reference are in the order of issue, with a notice's "after it" straight
  before its "before it".
- A letter next to a digit is a break between words, so "clsd" matches in "RWY27CLSD". A phrase
  matches inside a reference too.
- An invisible character in a body or a phrase, such as a soft hyphen or a zero-width space, is read
  as if it weren't there. So it neither splits a word nor stands for a space, and
  it may come between a phrase's `#` and its digit.
- In a body or a phrase, the hyphens U+2010 and U+2011 are read as `-`. A dash such as `–` isn't,
  so it's no part of a reference.
- A window inside a body is looked for in the text as it's written, as a notice's own is read. So a
  time with a typeset hyphen, an invisible character or punctuation attached isn't one.
- A phrase's length is its number of characters, once its case and spacing are evened out. Accents
  count, so "ferme" doesn't match "fermé".
- If a phrase overlaps itself, the earlier match counts. A match that has lost to a longer one can't
  overrule a third.
- A phrase may be listed twice, and then the first line counts.
- References and airfields are compared regardless of case, and printed in capitals.
- The list's airfields are in alphabetical order, and notices of one class are in the order of
  issue. An airfield with no active notice is left out, and an empty list prints "No active
  notices."
- A window includes its first and its last minute. One that ends before it starts is a bad line.
- All the files are UTF-8, and their blank lines are skipped, though one ends a notice. The notices
  and the flights have no comments, so that a stray `#` can't hide one. A notice with no body on its
  first line is a bad line.
- Only a space or a tab makes a continuation. A line that begins with other whitespace, such as a
  no-break space, is trimmed and read as a notice's first line. A line of any whitespace is blank.
- A continuation isn't reported merely because the line above it is bad. So of several in a row with
  nothing to continue, only the first is. One with a fault of its own always is.
- A bad line is given one reason, the first that applies: it holds a NUL, it isn't UTF-8, it has a
  break inside it, it's indented and looks like a new notice, or it has no notice to continue.
- The start of an indented line is judged as it's written, as a notice's own fields are read. So its
  date has only the digits 0 to 9 and `-`, and no invisible character.
- Only LF or CR LF ends a line. Any other break inside one, such as a bare CR, a form feed or
  U+2028, makes it a bad line. At either end of a line, it's trimmed like a space.
- A file that's cut off before a notice's body, or inside a character, ends in a bad line. It's
  refused like any other, with exit 2.
- A tab in a body is printed as a space, and any other control character that a line may hold as
  U+FFFD.
- An option that's given twice is refused, so there is one phrase list, and at most one time or one
  file of flights.
- A flight's stops needn't be in order of time, and a line that's repeated is a second stop.
- A notice names an airfield only in its airfield field. A mention in a body doesn't count.
- Bad lines among the flights are reported even if the phrases or the notices are bad too, after
  theirs.
