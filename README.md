# notices

Reads a day's free-text aviation notices, and classifies each as a closure, a hazard or an advisory
by a list of phrases. It removes the cancelled ones, and prints the rest for each airfield, with the
strongest class first. It can also print [a briefing for each flight](#a-briefing-for-each-flight).

Build it with `stet build`, and run it:

    $ tmp/main --phrases examples/phrases.txt examples/day.txt
    XALD
      CLOSURE   A103  2027-01-07T09:00Z to 2027-01-07T12:00Z  RWY 09/27 CLSD
      HAZARD    A102  2027-01-07T06:00Z to PERM               crane erected 300 ft
      ADVISORY  A101  2027-01-07T06:00Z to 2027-01-07T18:00Z  Fuel from the north apron only

    XBRK
      HAZARD    B202  2027-01-07T07:00Z to 2027-01-07T10:00Z  bird activity reported
      ADVISORY  B203  2027-01-07T08:00Z to 2027-01-07T23:59Z  Cancels B201, TWY B no longer closed

With no file of notices, it reads standard input. Add `--at 2027-01-07T13:00Z` to see only the
notices that are valid at that minute.

| Exit code | Meaning |
|-|-|
| 0 | The list, or the briefing in its place, was printed. |
| 1 | The list was printed, but no phrase or no notice was read, the notices may be damaged, or a cancellation had no effect, is in doubt, hasn't started or is from another airfield. Standard error says which. |
| 2 | An option, a file or a line was bad, and nothing was listed. Standard error says where. |
| 3 | The list couldn't be written in full. |
| 141 | Its reader went away, as `head` does. No warnings were printed. |

## The notices
Begin each on a new line, **in the order of issue**: its reference, airfield, start, end and body.

    A103 XALD 2027-01-07T09:00Z 2027-01-07T12:00Z RWY 09/27 CLSD

A reference, such as `A103` or `NW-0103/27`, begins with a letter, has a digit, and is used once.
An airfield is letters and digits. Times are in UTC, and the end may be `PERM`.

### Wrapping a long body
A line that begins with a space or a tab, and isn't blank, continues the body above it.

    A103 XALD 2027-01-07T09:00Z 2027-01-07T12:00Z Resurfacing, RWY 09/27
        CLSD to all traffic

That's one notice, and it's listed on one line:

    XALD
      CLOSURE   A103  2027-01-07T09:00Z to 2027-01-07T12:00Z  Resurfacing, RWY 09/27 CLSD to all traffic

- A body may have any number of lines. Each is trimmed, and they're joined with one space, so a
  phrase or a list of references may run over a break. Break between words: "NW-" and then "A1" is
  read as "NW- A1".
- The body has to begin on the notice's first line.
- A blank line ends a notice. An indented line straight after one, or at the top of the file, is a
  bad line. Messages give the file's own line numbers.
- **Don't indent a notice's first line.** An indented line is a bad line if it begins with a
  reference, an airfield and a word that starts like a date: four digits, `-`, one or two digits and
  `-`. You're told "an indented line looks like a new notice".

That rule goes by the form of a line's first three words, so it has two limits:
- It refuses a continuation such as "RWY09 CLSD 2027-01-08 only". Break the line somewhere else.
  "RWY09 CLSD 0600-1800" and "RWY09 CLSD from 2027-01-08" do continue a body.
- It misses an indented notice whose reference, airfield, year or month is missing or has the wrong
  form, as in "B1 XBRK 27-01-07T06:00Z" or "B1 XBRK 2027/01/07T06:00Z", or whose start is on its
  next line. That becomes part of the body above. If its window is well formed, you're told
  "may have another notice inside its body". **Otherwise there's no warning.**

Indenting means nothing in the phrases or the flights.

### Damaged files
In any of the files, a line that holds a NUL is a bad line, even a continuation or a comment: "the
line holds a NUL, so the file may be damaged". A crash can leave a block of them where lines were.

Otherwise the files are read and listed as they stand, but you're warned of signs of damage. These
warnings come before all others, and don't depend on `--at` or on whether a notice is cancelled.

- "no phrases were read" if there's no phrase, and then "no notices were read" if there's no notice,
  as after a failed download. Blank lines and comments don't count. A day whose notices are all
  cancelled or outside `--at` isn't empty, and an empty file of flights raises no warning.
- Then "A1 may have another notice inside its body", for each notice in turn whose body has a time
  and then a time or `PERM` as two words in a row. That's what a lost line break leaves, as when
  `cat` joins two files. To give times in a body, write "2027-01-07T09:00Z to 2027-01-07T12:00Z".
- Then "A13 may be cut off, since no line break ends it", if the last notice's last line doesn't end
  with LF. Blank text after that LF needs no line break, and nor does an empty file or the phrase
  list.

**A file that's cut just after a line break, or in the indent after one, can't be noticed,** even in
the middle of a wrapped body. Nor can one that's cut in a notice's reference and then joined to
another: "A1" and "B1 XBRK …" make a good line for A1B1.

## The phrases
Write one on each line, after `closure:`, `hazard:`, `advisory:`, `cancel:` or `cancelled:`. A line
that begins with `#` is a comment. A phrase may hold a `#` only straight before one of the digits 0
to 9, as in `closure: stand #4 closed`. Any other makes it a bad line: "a comment needs a line of
its own". So `closure: clsd # runway` is refused, but `closure: clsd #1 runway` is one long phrase.
[examples/phrases.txt](examples/phrases.txt) is a list to start from.

- Phrases match whole words, regardless of case and of how many spaces are between them.
- Where phrases overlap, the longest decides, and a tie goes to the one listed first. That's how
  `advisory: no longer closed` overrules `closure: closed`. The program knows no other negation.
- Of the phrases that remain, the strongest gives the class. With none, the notice is an advisory.

## Cancellations
A `cancel:` phrase cancels the reference that comes straight after it. A `cancelled:` phrase
cancels the one straight before it, with only spaces between.

That reference may be one end of a list: references separated only by spaces, commas, `&` or "and".
The longest such list is cancelled whole if it's set off at its far end, spaces aside. Otherwise
only the reference next to the phrase is cancelled.

- After a `cancel:` phrase, the list has to be followed by the end of the body or one of
  `, ; . ! )`.
- Before a `cancelled:` phrase, it has to be preceded by the start of the body or one of
  `, ; . ! (`.

If a reference is missing, unknown, the notice's own or that of a later notice, that's reported and
has no effect. The others in its list still take effect.

If a notice has a cancellation phrase that isn't overruled, and mentions an earlier notice that
nothing in the day cancels, you're told: "A3 mentions A2, which was not cancelled". A mention is a
whole run of letters, digits, `/` and `-` that equals the reference, regardless of case. These
warnings come after those, by order of issue and then by the mentioned reference's text.

Two more kinds of warning come last. In both, the cancellation still takes effect.
- A cancellation doesn't wait for its own window. So with `--at`, you're warned of each one whose
  notice starts after that minute, if its target's window covers that minute: "A2 cancels A1, but
  isn't valid until 2027-01-07T18:00Z". No other warning depends on `--at`.
- Then you're warned of each cancellation of a notice at another airfield, whatever the options,
  since its reference may be mistyped: "A111 at XBRK cancels A101 at XALD". **A slip that names
  another notice at the same airfield isn't noticed.**

Each kind is by order of issue of the cancelling notice, and then by the target's reference as text.
It's given once for each such pair, even if another notice cancels the target too, or the cancelling
notice is itself cancelled. It isn't given if the target is unknown, later or the notice itself.

### The limits of these rules
They go by punctuation and not by meaning, so read the warnings. With the example phrases:

| Body | Cancels | Doubts |
|-|-|-|
| Cancels A1, A2 and A3. | A1, A2, A3 | |
| Works complete, A1 and A2 are cancelled | A1, A2 | |
| Cancels A1, A2 remains in force | A1 | A2 |
| Cancels A1 and A2 from noon | A1 | A2 |
| Cancels A1 (runway) and A2 (taxiway) | A1 | A2 |
| Update: A1 and A2 cancelled | A2 | A1 |
| A1 has been cancelled | | A1 |

Some wording goes wrong **with no warning**:
- A list that's set off is cancelled whatever the rest says. "Cancels A1, A2, however, remains"
  removes A2.
- A denial or a promise works only if the phrase list has an advisory that overrules the
  cancellation phrase. The example list covers "not", "cannot", "n't" and "will" straight before
  "cancel" or "CNL", but "may cancel A1" removes A1. So does "RWY CLSD until A1 is cancelled".
- Whatever is spelled like a reference is taken for one. "Work on TWY A1 cancelled" removes A1.
- A notice with no cancellation phrase, such as "A1 withdrawn" or "Cancellation of A1", cancels
  nothing and raises no doubt.
- A dash isn't part of a reference. "NW–A1 cancelled", with an en dash, removes A1 and leaves NW-A1.
- A phrase matches inside a reference. "Cancels WIP12" removes WIP12, but is itself a hazard.

A range isn't understood. "Cancels A1-A3" and "Cancels A1/A2" each name one unknown reference, and
are reported as that.

## A briefing for each flight
`--flights FILE` prints a briefing in place of the list. It can't be used with `--at`.

    $ tmp/main --phrases examples/phrases.txt --flights examples/flights.txt examples/day.txt
    Flight XY101: CLOSURE
    XALD departure, 2027-01-07T08:00Z to 2027-01-07T09:00Z
      CLOSURE   A103  2027-01-07T09:00Z to 2027-01-07T12:00Z  RWY 09/27 CLSD
      HAZARD    A102  2027-01-07T06:00Z to PERM               crane erected 300 ft
      ADVISORY  A101  2027-01-07T06:00Z to 2027-01-07T18:00Z  Fuel from the north apron only
    XBRK destination, 2027-01-07T11:00Z to 2027-01-07T12:00Z
      ADVISORY  B203  2027-01-07T08:00Z to 2027-01-07T23:59Z  Cancels B201, TWY B no longer closed
      Removed B201: TWY B closed
        by B203, valid from 2027-01-07T08:00Z: Cancels B201, TWY B no longer closed

    Flight XY102: no active notices
    XBRK departure, 2027-01-07T05:00Z to 2027-01-07T06:00Z
      No active notices.
      Removed B201: TWY B closed
        by B203, valid from 2027-01-07T08:00Z: Cancels B201, TWY B no longer closed
    XCOL destination, 2027-01-07T08:00Z to 2027-01-07T09:00Z
      No notice names this airfield.

Write one stop on each line of the file, in five words: flight, airfield, role, start and end.

    XY101 XBRK destination 2027-01-07T11:00Z 2027-01-07T12:00Z

A flight is letters and digits, and the role is `departure`, `destination` or `alternate`. Case
doesn't matter. The end may equal the start, but can't precede it or be `PERM`. Blank lines are
skipped, there are no comments, and the last line needs no line break. Anything else is a bad line.

- Flights are in the order that they first appear, and each one's stops keep their order. With no
  stops, it prints "No flights."
- A notice touches a stop if it's at that airfield and its window shares a minute with the stop's
  span. Both include their first and last minute.
- A stop lists the uncancelled notices that touch it, in the list's order. With none, it says "No
  active notices.", or "No notice names this airfield." if the day has none there at all, cancelled
  or not. **That may be a mistyped name**, but it isn't a warning.
- Then comes each cancelled notice that touches the stop, in the order of issue, with the first
  notice that cancelled it. That one may be elsewhere, not yet valid or itself cancelled. **Read
  these lines**, since "may cancel A1" removes A1 too.
- The heading has the strongest class among the active notices at all the flight's stops, alternates
  included, or says "no active notices". Removed notices don't count.

The exit codes and warnings are the list's. Each of the day's warnings is given once, whichever
airfields the flights use. A file of flights that's cut just after a line break can't be noticed.

## What's proved, and what's tested
Each proof holds for every input, on runs that finish. None rules out a crash or limits the time.

The proofs start from what was read and found. These steps are only tested, so a slip in one could
still give a notice the wrong class, or remove the wrong one:
- Reading the options and the files, trimming a line, and reading its fields and times.
- Evening out the text: its case, spacing, hyphens and invisible characters.
- Finding the phrases in a body as whole words, and measuring them.

**Reading any file**
- A file is refused if one of its lines holds a NUL.

**Reading the notices**
- No line is passed over. Each is blank, begins one notice or continues one, or else the file is
  refused and nothing is listed. The notices are kept in the order that they're read, and no two
  have the same reference.
- A notice's body is the one on its first line, and then each of its continuations in turn, after
  one space. So no continuation's text is missing from the bodies that are classified.
- A file is refused if a continuation is at its top or straight after a blank line.
- Every indented line is checked for beginning like a notice, and the file is refused if one does.
  Which lines the check knows is only tested.
- Which other lines are refused, and how they're reported, are only tested. So is that a wrapped
  notice gives the same list and warnings as it would on one line.

**Reading the phrases**
- The list counts as empty exactly if each of its lines is blank or a comment.
- No phrase that's searched for has a `#` other than straight before a digit. That such a list is
  refused, and the rest of reading it, are only tested.

**Classifying a body**
- Of two matches that overlap, at most one counts. A match is only overruled by an overlapping one
  that counts and is longer, or is as long and isn't listed later.
- The class is the strongest among the matches that count, or advisory if there are none. Only a
  match that overlaps a closure, and is at least as long, can play it down.

**Finding references**
- A notice cancels just the references that its cancellation phrases name. An overruled phrase
  names none.
- If a whole reference is straight next to the phrase, on the side that it reads, the phrase names
  it. After a `cancel:` phrase, the reference may have any of `. : ) !` attached, and then has to
  be followed by a space, `,`, `;`, `&` or the end of the body.
- Whatever a phrase names is written somewhere on that side, and isn't cut from a longer reference,
  as A1 would be from "A12" or "NW-A1".
- **That it names no more than it should is only tested.** That covers how far a list goes, whether
  it's set off, and that "cancels A1's limit" and "may cancel. A1 applies" leave A1 alone.
- If a notice has a cancellation phrase that counts, each whole reference in its body is a mention,
  and each mention is written there. No other notice has mentions.
- Whether a reference is whole when it touches a character outside ASCII, such as "é", is only
  tested.

**The list**
- It has exactly the notices that no later notice cancels and, with `--at`, whose window covers that
  time, once each. So a cancellation of an unknown or later notice removes nothing.
- It's in order of airfield, then of class, and then of issue.
- What's printed has a row for each of those in turn, under its own airfield, which begins with its
  own class and reference. The rest of the row is on the same line, with no ASCII control character.
- That the rest gives the right window and body is only tested.

**A briefing**
- No line of the flights is passed over. Each is blank or gives one stop, or else nothing is
  printed. Which lines are refused, and how they're reported, are only tested.
- Each flight comes once, with all of its stops in the order that they were read. The order of the
  flights is only tested.
- A stop has each notice that touches it exactly once, and no other: as removed if a later notice
  cancels it, and as active if none does. The active ones are in order of class and then of issue.
  The removed ones are in order of issue, each with the first later notice that cancels it.
- A stop with no active notice says that no notice names its airfield exactly if none is there.
- A flight's heading is the strongest class among its stops' active notices, so it's never milder
  than one. It says "no active notices" exactly if there are none.
- What's printed has each flight's heading, each stop's heading, each row and each removal's two
  lines in turn, with the right classes and references. No body can add a line or an ASCII control
  character. That the times, bodies and padding are right is only tested.

**The warnings**
- There's a warning if the phrase list is empty, and one if the day has no notice.
- There's a warning for each notice whose body has a time and then a time or `PERM` as two words in
  a row. Every valid window has that form, but a mistyped one may not. Splitting the body into words
  is only tested.
- There's a warning that the last notice may be cut off, unless all that follows the file's last LF
  is blank.
- There's a warning for each cancellation of an unknown notice, a later one or the notice itself,
  with the right reason. There's one for a phrase with no reference, and for each mention of an
  earlier notice that nothing in the day cancels.
- With `--at`, there's a warning for each cancellation of an earlier notice that's valid at that
  minute, by one that starts after it. So if the exit code is 0, each notice that's valid then is
  listed, or a cancellation that has started removed it.
- There's a warning for each cancellation of an earlier notice at another airfield.
- There are no other warnings, and the list and the briefing are as above whichever are given.
- Once the list or the briefing is written, every warning is passed on to be printed. The exit code
  is then 1 if there are any, and 0 if not.
- Their order, that none is repeated, and writing them to standard error are only tested.

The tests compare the whole command with a slow model on random days and flights, and compare the
reading of single bodies with it too. It works a character at a time, and draws odd references,
marks, spacing and words that touch. Its only letter outside ASCII is "é". The command is given the
bodies wrapped at random, while the model reads them on one line. Other tests try every mix of five
good, bad, indented and blank lines, cut a file at every byte, zero random stretches of each file,
indent a random notice, and lose a line break between random notices. Scripts run the built program
on 200,000 notices, on a body of 400,001 lines, on 100,000 stops, on 400,000 warnings and on a full
disk.
