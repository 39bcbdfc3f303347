// Decides between phrases that were found in the same stretch of a text.

// A phrase that was found at the bytes `start..end`. `length` counts its characters, and `phrase`
// is its position in the phrase list.
pub data Hit { start: Size, end: Size, length: Size, phrase: Size } where start < end

spec fn overlap(a: Hit, b: Hit) -> Bool { a.start < b.end and b.start < a.end }

// Whether `a` is longer than `b`, or is as long and isn't listed after it.
spec fn prevails(a: Hit, b: Hit) -> Bool {
  a.length > b.length or (a.length == b.length and a.phrase <= b.phrase)
}

spec fn loses(hit: Hit, winners: [Hit]) -> Bool {
  any winner in winners { overlap(winner, hit) and prevails(winner, hit) }
}

spec fn is_covered(hits: [Hit], at: Int) -> Bool {
  any hit in hits { hit.start <= at < hit.end }
}

// Returns the hits that count, in a text of `size` bytes. A hit that has lost to a longer one is
// out of play, so it can't knock out a third.
pub fn resolve(hits: [Hit], size: Size) -> List<Hit> {
  proved require every hit in hits { hit.end <= size }
  claim every winner in result { hits.has(winner) }
  claim every a in result {
    every b in result { a == b or not overlap(a, b) }
  }

  claim every hit in hits { result.has(hit) or loses(hit, result) }

  var winners = List<Hit>(), is_taken = List.filled(size, false)
  ranked = hits.sorted_by(hit => (-hit.length, hit.phrase, hit.start))
  for next, hit in ranked {
    invariant every winner in winners { ranked[..next].has(winner) }
    invariant every at in 0..size { is_taken[at] == is_covered(winners, at) }
    invariant every done in ranked[..next] { winners.has(done) or loses(done, winners) }

    if is_taken[hit.start..hit.end].has(true) { continue }

    // A winner that overlapped this hit would have taken the first byte that they share.
    prove every winner in winners {
      not is_taken[max(winner.start, hit.start)] or not overlap(winner, hit)
    }

    is_taken[hit.start..hit.end].fill(true)
    winners.push(hit)
  }

  winners
}
