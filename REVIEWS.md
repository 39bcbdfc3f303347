# Reviews

## 2027-01-07, at 82c999c
**No bug found.** The program wasn't changed.

### What was tried
- A separate model, written from README.md and NOTES.md, on 6,000 random days with wrapped bodies,
  CR LF and random phrase lists. The list, `--at`, `--flights`, the warnings and the exit codes all
  agreed.
- About 100 handwritten bodies: lists, ranges, denials, odd marks and letters, and breaks inside
  them. Impossible and far-off times. Bad lines among continuations, and their line numbers.
- 4,000 files with stray bytes, none of which crashed it. Files that were cut, doubled, linked or
  slowly piped, its own output as input, and closed input and output.
- A million wrapped notices (4 s), 400,000 cancellations in one body (1.4 s), 100,000 phrases
  (0.7 s), and 20,000 stops against 20,000 notices at one airfield (1.8 s).

### Gaps for the owner to decide
Each follows the written rules, but could hurt a dispatcher. Each was seen with exit 0 and no
warning. They use examples/phrases.txt unless they say otherwise, and the worst are first.

1. **An indented notice with a mistyped window is swallowed by the one above.**

       A1 XALD 2027-01-07T06:00Z PERM Fuel only
        B1 XBRK 2027-01-07T6:00Z PERM RWY CLSD

   The closure is listed as A1's, at XALD, and a briefing for XBRK doesn't show it. If A1 is
   cancelled, it leaves the list altogether. Writing the window as "2027-01-07T06:00Z to PERM" does
   the same. Either slip alone is caught. The ticket's rule 1 calls for the join, but README.md
   promised a warning, and is corrected. Should a continuation that begins with a reference and an
   airfield, and then something like a time, be warned of?
2. **Wording that doesn't cancel removes a live closure.** Each of these removes A1: "may cancel
   A1", "RWY CLSD until A1 is cancelled", "Work on TWY A1 cancelled", "never cancel A1", "do not yet
   cancel A1", "dont cancel A1", "don´t cancel A1" and "A1 cancelled in error, still in force".
   "Cancels A1, A2, however, remains" removes A2. A briefing shows what was removed, but the list
   doesn't. Should it?
3. **A cancellation takes effect early, and can't be undone.** One that's valid from 18:00 leaves
   "No active notices." with `--at` 12:00, while the runway is still closed. After "Cancels A2, sent
   in error", the closure that A2 cancelled stays removed, and A2's text is gone too.
4. **A file that's cut between a body's lines looks whole.** README.md's wrapped closure, cut after
   its first line or in the next indent, is an advisory: "Resurfacing, RWY 09/27". An empty file, as
   a failed download leaves, gives "No active notices."
5. **A slip in the phrase list makes closures into advisories.** "RWY CLSD" is an advisory if the
   list is empty, or has only `closure: clsd, closed`, `closure: "clsd"`, `closure: clsd #1 runway`
   or `closure: clsdhazard: crane`, which `cat` leaves if the first file has no last line break.
6. **A break or a dash inside a word changes its meaning.** "NW-" and then "A1 cancelled" on the
   next line removes A1 and leaves NW-A1, as "NW–A1 cancelled" does. "clo-" and then "sed" is an
   advisory. So are "RWY09LCLSD", and "RWY CLSD" with only a zero-width space between its words.
7. **A notice at a mistyped airfield is left out of a briefing.** With a closure at XBKR and any
   other notice at XBRK, a stop at XBRK shows no sign of it.
8. **A cancellation in other words does nothing.** "A1 withdrawn" leaves A1 active.
9. **Turkish capitals don't match.** `closure: kapalı` misses "KAPALI".

### What's called proved
The claims bear out README.md, apart from these, which it now says:
- They let a cancellation phrase name any reference on its side of the body. In a scratch copy,
  the claims on reading a reference were still proved with the rules changed so that "cancels A1's
  limit" and "may cancel. A1 applies" remove A1. Tests cover both. README.md's "never part of a
  longer word" was too wide.
- Finding the phrases is only tested, and the proofs about cancelling rest on that as much as those
  about classes. Reading the options is only tested too.

## 2027-01-07, at 894f648
**No bug found.** The program wasn't changed. This review looked where the one above didn't.

### What was tried
- Every Unicode character that a line may hold, on each side of a phrase. Each assigned one beside
  a reference, and 15,000 letters in other cases and with their accents typed separately.
- 576,000 start times from the year 1 to 9999, printed back and chosen by `--at`.
- About 40 odd command lines, and about 100 more bodies and phrase lists.
- Terminals, slow and non-blocking pipes, named pipes, signals while reading and writing, a limit on
  the output's size, a full or closed standard error, UTF-16, and files with a block of zeros.
- 300,000 notices outside ASCII (1.9 s), a chain of 300,000 cancellations (0.9 s), a flight of
  300,000 stops (1.6 s), and a briefing of 4.5 million rows (2.6 s and 800 MB).
- Only a body that no one would write was slow. With "a1cnl " 10,000 times it took 3 s, and with
  40,000 it took 51 s.

### More gaps for the owner to decide
These also follow the written rules, and the worst are first. Each was seen with exit 0, no warning
and examples/phrases.txt, unless it says otherwise.

10. **Two wrapped lines that are separate sentences are read as one.** This removes the closure A1:

        A2 XALD 2027-01-07T06:00Z PERM Still in force: A1
            Cancelled: none

    So do "Nothing to cancel" above "A1 remains in force", and an indented "# to do: cancel A1 at
    noon". "Caution crane" above "Removed markings on TWY B" is an advisory, and not a hazard. The
    ticket's rule 3 calls for this. Should a cancellation that runs over a break be warned of?
11. **A cancellation that's limited removes its target for good.** "Cancels A1 for one hour", valid
    from 12:00 to 13:00, still leaves "No active notices." with `--at` 15:00. A briefing gives the
    cancellation's start but not its end, so it doesn't show that it has run out. "Cancels A1 only
    for TWY B" removes all of A1. Should a briefing give the whole window?
12. **A mistyped reference can remove another airfield's closure.** At XBRK, "Cancels A101" for A110
    removes XALD's closure A101, and XALD leaves the list. A slip that names a notice which is
    already cancelled is silent too. Should a cancellation from another airfield be warned of?
13. **A block of zeros, as a crash can leave, swallows the notices under it.** With the second 4,096
    bytes of a file zeroed, 46 of its 200 closures were gone. Of 2,000 places for that block, 1,214
    gave exit 0. The only sign is a run of U+FFFD in one body, which a briefing for another airfield
    doesn't show. Should a line with a NUL be a bad line?
14. **Some lists leave a notice active and raise no doubt.** Each of these removes A1 alone:
    "Cancels A1, 2 and 3", "Cancels A1 and A2/A3 from noon" and "Cancels A1 and A2- works done". So
    does "Cancels A1 and A22 from noon", where the unknown A22 isn't reported, though it is without
    "from noon". "Cancels A1 to A3" warns of A3 but not of A2. Should a cancelling notice's other
    references be reported when they're unknown?
15. **A briefing misses a closure that names a second airfield, or has the wrong year.** A stop at
    XBRK doesn't show XALD's "RWY CLSD here and at XBRK". A closure that's dated 2026-01-07 by
    mistake leaves its stop with "No active notices."
16. **A phrase is missed in a language that has no spaces.** `closure: 关闭` leaves "跑道关闭" an
    advisory, and Japanese and Thai do the same. Capitals that drop their accents are missed too, as
    "PISTE FERMEE" is by `closure: fermée`.
17. **Standard input can be named twice.** `--flights /dev/stdin` with no file of notices leaves the
    flights empty, and prints "No flights." `--phrases /dev/stdin` leaves the notices empty.
18. **Leaving a long list early drops its warnings.** With 30,000 notices and a last one that's cut
    off, `| head` shows no warning. The exit code is 141, as README.md says.
