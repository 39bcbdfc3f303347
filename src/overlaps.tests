// Takes the span of each phrase, in the order that they're listed, and returns the winners' places.
fn winners(spans: [(Size, Size)]) -> List<Int> {
  var hits = List<Hit>()
  for phrase, (start, end) in spans { hits.push(Hit { start, end, length: end - start, phrase }) }
  resolve(hits, 20).map(hit => Int(hit.phrase)).sorted()
}

expect winners([]).is_empty()

test "the longest wins, wherever it starts" {
  expect winners([(0, 4), (0, 9)]) == [1]
  expect winners([(3, 5), (0, 9)]) == [1]
  expect winners([(0, 4), (3, 9)]) == [1]
}

test "a tie goes to the phrase listed first, wherever it starts" {
  expect winners([(0, 4), each((0, 4), (3, 7))]) == [0]
  expect winners([(3, 7), (0, 4)]) == [0]
}

test "phrases that only touch both count" { expect winners([(0, 4), (4, 20)]) == [0, 1] }

test "a loser can't knock out a third phrase" {
  expect winners([(0, 9), (8, 14), (13, 16)]) == [0, 2]
}
