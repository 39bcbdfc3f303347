# notices

This command is for the dispatchers on a flight-planning desk, who read dozens of free-text aviation
notices in a shift. It classifies each of a day's notices as a closure, a hazard or an advisory by a
list of phrases, and removes the cancelled ones. It prints the rest as a list by airfield, or as a
briefing for each flight, with the strongest class first.

## Printing the list
Build the command with `stet build`, and give it the phrases and the day's notices. With no file of
notices, it reads standard input.

    $ cat examples/few_phrases.txt
    closure: clsd
    closure: closed
    hazard: crane
    hazard: bird activity
    advisory: no longer closed
    cancel: cancels
    cancelled: cancelled

    $ cat examples/day.txt
    A101 XALD 2027-01-07T06:00Z 2027-01-07T18:00Z Fuel from the north apron only
    A102 XALD 2027-01-07T06:00Z PERM crane erected 300 ft
    B201 XBRK 2027-01-07T05:00Z 2027-01-07T23:59Z TWY B closed
    A103 XALD 2027-01-07T09:00Z 2027-01-07T12:00Z Resurfacing, RWY 09/27
        CLSD to all traffic
    B202 XBRK 2027-01-07T07:00Z 2027-01-07T10:00Z bird activity reported
    B203 XBRK 2027-01-07T08:00Z 2027-01-07T23:59Z Cancels B201, TWY B no longer closed

    $ tmp/main --phrases examples/few_phrases.txt examples/day.txt
    XALD
      CLOSURE   A103  2027-01-07T09:00Z to 2027-01-07T12:00Z  Resurfacing, RWY 09/27 CLSD to all traffic
      HAZARD    A102  2027-01-07T06:00Z to PERM               crane erected 300 ft
      ADVISORY  A101  2027-01-07T06:00Z to 2027-01-07T18:00Z  Fuel from the north apron only

    XBRK
      HAZARD    B202  2027-01-07T07:00Z to 2027-01-07T10:00Z  bird activity reported
      ADVISORY  B203  2027-01-07T08:00Z to 2027-01-07T23:59Z  Cancels B201, TWY B no longer closed

Add `--at` to see only the notices that are valid at one minute.

    $ tmp/main --phrases examples/few_phrases.txt --at 2027-01-07T20:00Z examples/day.txt
    XALD
      HAZARD    A102  2027-01-07T06:00Z to PERM               crane erected 300 ft

    XBRK
      ADVISORY  B203  2027-01-07T08:00Z to 2027-01-07T23:59Z  Cancels B201, TWY B no longer closed

### The notices
Begin each notice on a new line, **in the order of issue**, with its reference, airfield, start, end
and body. A reference, such as `A103` or `NW-0103/27`, begins with a letter, has a digit, and is
used once. An airfield is letters and digits. Times are in UTC, and the end may be `PERM`.

A long body may go on over lines that begin with a space or a tab, as A103's does. They're trimmed,
and joined with one space. A blank line ends a notice. Don't indent a notice's first line, or the
file is refused.

### The phrases
Write one phrase on each line, after `closure:`, `hazard:`, `advisory:`, `cancel:` or `cancelled:`.
A line that begins with `#` is a comment, and a phrase may hold a `#` only straight before a digit,
as in `closure: stand #4 closed`. For real use, start from the fuller list in
[examples/phrases.txt](examples/phrases.txt).

Phrases match whole words, regardless of case and spacing. Where they overlap, the longest decides,
and a tie goes to the one listed first. That's how "no longer closed" overrules "closed", and the
program knows no other negation. The strongest of the remaining phrases gives the class. A notice
with none is an advisory.

### Cancellations
A `cancel:` phrase cancels the reference straight after it, and a `cancelled:` phrase cancels the
one straight before it. That reference may be one end of a list, separated by spaces, commas, `&` or
"and". The whole list is cancelled if its far end is set off by the start or end of the body, by one
of `, ; . !`, or by a `(` before it or a `)` after it. Otherwise only the nearest reference is.

| Body, with the fuller list of phrases | It cancels | It warns that it mentions |
|-|-|-|
| Cancels A1, A2 and A3. | A1, A2, A3 | |
| Works complete, A1 and A2 are cancelled | A1, A2 | |
| Cancels A1, A2 remains in force | A1 | A2 |
| Cancels A1 (runway) and A2 (taxiway) | A1 | A2 |
| Update: A1 and A2 cancelled | A2 | A1 |
| A1 has been cancelled | | A1 |

## Printing a briefing
`--flights` prints a briefing in place of the list, and can't be used with `--at`. Its file has one
stop on each line: the flight, the airfield, the role, the start and the end. The role is
`departure`, `destination` or `alternate`.

    $ cat examples/flights.txt
    XY101 XALD departure 2027-01-07T08:00Z 2027-01-07T09:00Z
    XY101 XBRK destination 2027-01-07T11:00Z 2027-01-07T12:00Z
    XY102 XBRK departure 2027-01-07T05:00Z 2027-01-07T06:00Z
    XY102 XCOL destination 2027-01-07T08:00Z 2027-01-07T09:00Z

    $ tmp/main --phrases examples/few_phrases.txt --flights examples/flights.txt examples/day.txt
    Flight XY101: CLOSURE
    XALD departure, 2027-01-07T08:00Z to 2027-01-07T09:00Z
      CLOSURE   A103  2027-01-07T09:00Z to 2027-01-07T12:00Z  Resurfacing, RWY 09/27 CLSD to all traffic
      HAZARD    A102  2027-01-07T06:00Z to PERM               crane erected 300 ft
      ADVISORY  A101  2027-01-07T06:00Z to 2027-01-07T18:00Z  Fuel from the north apron only
    XBRK destination, 2027-01-07T11:00Z to 2027-01-07T12:00Z
      ADVISORY  B203  2027-01-07T08:00Z to 2027-01-07T23:59Z  Cancels B201, TWY B no longer closed
      Removed B201: TWY B closed
        by B203, valid from 2027-01-07T08:00Z: Cancels B201, TWY B no longer closed

    Flight XY102: no active notices
    XBRK departure, 2027-01-07T05:00Z to 2027-01-07T06:00Z
      No active notices.
      Removed B201: TWY B closed
        by B203, valid from 2027-01-07T08:00Z: Cancels B201, TWY B no longer closed
    XCOL destination, 2027-01-07T08:00Z to 2027-01-07T09:00Z
      No notice names this airfield.

A stop shows the notices at its airfield whose window shares a minute with it. The active ones come
first, and then each cancelled one, with the first notice that cancelled it. **Read the "Removed"
lines,** since a notice can be removed by mistake. "No notice names this airfield." means that the
day has none there at all, so check the airfield's spelling. A flight's heading gives the strongest
class among the active notices at all its stops, alternates included.

## Warnings and exit codes
Warnings go to standard error in the order below, after the list or the briefing, which they never
change. They cover the whole day, whichever notices are shown.

| Warning | What it means, and what to do |
|-|-|
| no phrases were read | Every notice became an advisory, and none was cancelled. Check the file of phrases. |
| no notices were read | The file is empty, as after a failed download. Fetch it again. |
| A3 may have another notice inside its body | The body has a time and then a time or `PERM`, as when a line break is lost. Put the break back. If the body only gives two times, write "to" between them. |
| B1 may be cut off, since no line break ends it | The file stops in its last notice. Fetch it again, or add the line break if it's whole. |
| A4 can't cancel A40, which is unknown | It may also say "was issued after it" or "is its own reference". That cancellation had no effect, though the rest of its list did. Correct the reference, or the order of the notices. |
| A5 has a cancellation phrase with no reference after it | It says "before it" for a `cancelled:` phrase. The phrase cancelled nothing. If it was meant to, put the reference next to it. |
| A6 mentions A2, which was not cancelled | A6 has a cancellation phrase, but nothing in the day cancels the earlier A2. If A6 was meant to, reword it. |
| A7 cancels A1, but isn't valid until 2027-01-07T18:00Z | This comes only with `--at`. A1 is valid at that minute, but has already left the list. Read it in the file, and treat it as in force. |
| B1 at XBRK cancels A3 at XALD | A3 was removed by a notice at another airfield. Check that the reference isn't mistyped. |

| Exit code | Meaning |
|-|-|
| 0 | The list or the briefing was printed, with no warning. |
| 1 | It was printed, and there are warnings. |
| 2 | An option, a file or a line was bad, and nothing was listed. Standard error says where and why. |
| 3 | The output couldn't be written in full. |
| 141 | Its reader went away, as `head` does. No warnings were printed. |

## Limits
The program goes by words and punctuation, and not by meaning. **These cases give no warning,**
unless one is named. The examples use the fuller list of phrases.

**Cancellations**
- A cancellation is for good, whatever its end or its words say, and can't be undone. "Cancels A1
  for one hour" removes A1 all day, and cancelling that notice doesn't bring A1 back.
- A denial or a promise works only if an advisory phrase overrules it. The fuller list covers "not",
  "cannot", "n't" and "will" straight before "cancel" or "CNL", but "may cancel A1" removes A1. So
  does "RWY CLSD until A1 is cancelled".
- A list that's set off is cancelled whatever follows. "Cancels A1, A2, however, remains" removes
  A2 too.
- "Cancels A1, 2 and 3" removes only A1, and raises no doubt about the others.
- A range isn't understood. "Cancels A1-A3" and "Cancels A1/A2" warn of one unknown reference.
- A notice with no cancellation phrase, such as "A1 withdrawn" or "Cancellation of A1", cancels
  nothing.
- Whatever is spelled like a reference is taken for one, so "Work on TWY A1 cancelled" removes A1. A
  mistyped reference that names another notice at the same airfield removes that one.
- A dash isn't part of a reference. "NW–A1 cancelled", with an en dash, removes A1 and leaves NW-A1.

**Phrases**
- A line has only one phrase. `closure: clsd, closed`, `closure: "clsd"` and
  `closure: clsd #1 runway` are each searched for as written, so none of them matches "RWY CLSD".
- A phrase matches inside a reference. "Cancels WIP12" removes WIP12, but is itself a hazard.
- Turkish capitals, capitals without their accents and languages without spaces aren't matched. So
  "kapalı" misses "KAPALI", "fermée" misses "FERMEE", and "关闭" misses "跑道关闭".

**Wrapped bodies**
- Wrapped lines that are separate sentences are read as one. "Still in force: A1" above
  "Cancelled: none" removes A1.
- A break inside a word splits it, so "NW-" above "A1" is read as "NW- A1".
- A continuation that begins like a notice, such as "RWY09 CLSD 2027-01-08 only", is refused. Break
  the line somewhere else.
- An indented notice joins the body above it if its reference, airfield, year or month is missing or
  has the wrong form, as in "B1 XBRK 27-01-07T06:00Z", or if its start is on its next line. You're
  warned only if its window is well formed.

**Briefings**
- A briefing misses a notice whose airfield or year is mistyped, or that names the airfield only in
  its body.

**Files**
- A file that's cut just after a line break, or in the indent after one, looks whole, even in the
  middle of a body. So does one that's cut in a reference and then joined to another, since "A1" and
  "B1 XBRK …" make a good line for A1B1.
- Standard input can be read only once. If the notices are piped in, `--flights /dev/stdin` finds
  nothing left, and prints "No flights."
- Thousands of cancellation phrases glued to references in one body are slow. A body that has
  "a1cnl" 10,000 times takes seconds, and the time grows with the square of that number.

## What's proved, and what's only tested
These are proved for every input, on runs that finish. No proof rules out a crash or limits the
time.
- Each line of the notices and the flights is blank, is used, or has its file refused. No line of a
  wrapped body is lost, and a file that holds a NUL is refused.
- Among the phrases that were found in a body, overlaps and the class are settled as described
  above. Only an overlapping phrase that's at least as long can play a closure down.
- A cancellation phrase that isn't overruled names the reference straight next to it, on the side
  that it reads, if that's a word of its own. No reference is named unless it's in the body.
- The list has exactly the notices that no later one cancels and, with `--at`, that are valid then.
  Each is printed once, with its class, by airfield and with the strongest class first.
- A briefing has every stop. Each notice that touches a stop is under it once, as active or as
  removed, and a flight's heading is the strongest class of its active notices.
- No body can add a line or an ASCII control character to the list or the briefing.
- Exactly the warnings that are called for are given, and once the output is written, the exit code
  is 1 exactly if there are any.

The proofs start from what was read and found. The steps below are only tested, so a slip in one
could still give a notice the wrong class, or remove the wrong one.
- Options, fields and times are read, and bad lines are recognized and reported.
- A body's case and spacing are evened out, and it's split into words and searched for phrases.
- A cancellation names no more than it should, and its list ends in the right place. A reference
  that touches a character outside ASCII is read correctly.
- Times, bodies and padding are printed correctly, and the flights are in order.
- The warnings reach standard error, in order and without repeats.

`stet prove --thorough` checks the proofs, and `stet test --scripts` runs the tests. Those in
src/command/ run the whole command, including the examples above. Those in src/model/ compare it
with a slow model on random days, and the scripts in test/ run the built program on 200,000 notices.
