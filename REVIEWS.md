# Reviews

## 2027-01-07, at 82c999c
**No bug found.** The program wasn't changed.

### What was tried
- A separate model, written from README.md and NOTES.md, on 6,000 random days with wrapped bodies,
  CR LF and random phrase lists. The list, `--at`, `--flights`, the warnings and the exit codes all
  agreed.
- About 100 handwritten bodies: lists, ranges, denials, odd marks and letters, and breaks inside
  them. Impossible and far-off times. Bad lines among continuations, and their line numbers.
- 4,000 files with stray bytes, none of which crashed it. Files that were cut, doubled, linked or
  slowly piped, its own output as input, and closed input and output.
- A million wrapped notices (4 s), 400,000 cancellations in one body (1.4 s), 100,000 phrases
  (0.7 s), and 20,000 stops against 20,000 notices at one airfield (1.8 s).

### Gaps for the owner to decide
Each follows the written rules, but could hurt a dispatcher. Each was seen with exit 0 and no
warning. They use examples/phrases.txt unless they say otherwise, and the worst are first.

1. **An indented notice with a mistyped window is swallowed by the one above.**

       A1 XALD 2027-01-07T06:00Z PERM Fuel only
        B1 XBRK 2027-01-07T6:00Z PERM RWY CLSD

   The closure is listed as A1's, at XALD, and a briefing for XBRK doesn't show it. If A1 is
   cancelled, it leaves the list altogether. Writing the window as "2027-01-07T06:00Z to PERM" does
   the same. Either slip alone is caught. The ticket's rule 1 calls for the join, but README.md
   promised a warning, and is corrected. Should a continuation that begins with a reference and an
   airfield, and then something like a time, be warned of?
2. **Wording that doesn't cancel removes a live closure.** Each of these removes A1: "may cancel
   A1", "RWY CLSD until A1 is cancelled", "Work on TWY A1 cancelled", "never cancel A1", "do not yet
   cancel A1", "dont cancel A1", "don´t cancel A1" and "A1 cancelled in error, still in force".
   "Cancels A1, A2, however, remains" removes A2. A briefing shows what was removed, but the list
   doesn't. Should it?
3. **A cancellation takes effect early, and can't be undone.** One that's valid from 18:00 leaves
   "No active notices." with `--at` 12:00, while the runway is still closed. After "Cancels A2, sent
   in error", the closure that A2 cancelled stays removed, and A2's text is gone too.
4. **A file that's cut between a body's lines looks whole.** README.md's wrapped closure, cut after
   its first line or in the next indent, is an advisory: "Resurfacing, RWY 09/27". An empty file, as
   a failed download leaves, gives "No active notices."
5. **A slip in the phrase list makes closures into advisories.** "RWY CLSD" is an advisory if the
   list is empty, or has only `closure: clsd, closed`, `closure: "clsd"`, `closure: clsd #1 runway`
   or `closure: clsdhazard: crane`, which `cat` leaves if the first file has no last line break.
6. **A break or a dash inside a word changes its meaning.** "NW-" and then "A1 cancelled" on the
   next line removes A1 and leaves NW-A1, as "NW–A1 cancelled" does. "clo-" and then "sed" is an
   advisory. So are "RWY09LCLSD", and "RWY CLSD" with only a zero-width space between its words.
7. **A notice at a mistyped airfield is left out of a briefing.** With a closure at XBKR and any
   other notice at XBRK, a stop at XBRK shows no sign of it.
8. **A cancellation in other words does nothing.** "A1 withdrawn" leaves A1 active.
9. **Turkish capitals don't match.** `closure: kapalı` misses "KAPALI".

### What's called proved
The claims bear out README.md, apart from these, which it now says:
- They let a cancellation phrase name any reference on its side of the body. In a scratch copy,
  the claims on reading a reference were still proved with the rules changed so that "cancels A1's
  limit" and "may cancel. A1 applies" remove A1. Tests cover both. README.md's "never part of a
  longer word" was too wide.
- Finding the phrases is only tested, and the proofs about cancelling rest on that as much as those
  about classes. Reading the options is only tested too.
