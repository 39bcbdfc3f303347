import ./entries
import ./notices
import ./phrases

// Returns the cancellers in a day whose notices are A0, A1 and so on, with these bodies.
fn cancellers_in(bodies: [Str]) -> List<Int?> {
  list = phrases.parse("cancel: cancels")
  lines = List.filled_by(bodies.size, at => "A{at} XALD 2027-01-07T06:00Z PERM {bodies[at]}\n")
  find_cancellers(
    notices.parse(lines.join("")).notices.map(notice => entries.interpret(notice, list))
  )
}

test "the first later notice to name one cancels it, even if it's cancelled in its turn" {
  expect cancellers_in(["ice", "cancels A0", "cancels A0, A1"]) == [1, 2, none]
}

test "neither an earlier notice nor the notice itself is its canceller" {
  expect cancellers_in(["cancels A1", "cancels A1", "ice", "cancels A1"]) == [none, 3, none, none]
}
