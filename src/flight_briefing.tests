const all_day = "2027-01-07T00:00Z 2027-01-07T23:59Z"
const evening = "2027-01-07T18:00Z PERM"
const noon = "2027-01-07T12:00Z 2027-01-07T13:00Z"

fn entries_of(file: Str) -> List<Entry> {
  list = phrases.parse("closure: clsd\nhazard: crane\ncancel: cancels")
  notices.parse(file).notices.map(notice => entries.interpret(notice, list))
}

// Returns the references under the one stop, with the active notices first.
fn shown_at(stop: Str, file: Str) -> List<Text> {
  entries = entries_of(file)
  [flight] = brief(entries, flights.parse(stop)) else panic("expected one flight")
  flight.stops[0].active.map(entry => entry.notice.reference)
    + flight.stops[0].removed.map(it => "{it.notice.reference} by {it.canceller.reference}")
}

fn minute(number: Int) -> Text { "2027-01-07T12:0{number}Z" }

test "a notice touches a stop exactly if they share a minute" {
  first = each(0..4)
  last = each(first..4)
  start = each(0..4)
  end = each(start..5)
  window = "{minute(start)} {if end == 4 { "PERM" } else { minute(end) }}"
  shown = shown_at("F1 XALD departure {minute(first)} {minute(last)}", "A1 XALD {window} ice")
  expect shown.size
    == if [0, 1, 2, 3].any(n => first <= n <= last and start <= n <= end) { 1 } else { 0 }
}

test "a stop has its airfield's active notices by class, and then the removed ones" {
  day = """
    A5 XALD {all_day} ice
    A4 XALD {all_day} crane
    A3 XALD {all_day} RWY CLSD
    A2 XALD {all_day} TWY CLSD
    A1 XALD {all_day} fuel
    A6 XALD {evening} RWY CLSD
    B1 XBRK {evening} cancels A3, A4, A6
    B2 XBRK {all_day} cancels A3, B1 at XALD
    """
  expect shown_at("F1 XALD departure {noon}", day) == ["A2", "A5", "A1", "A4 by B1", "A3 by B1"]
}

test "flights are in order of appearance, and each has the strongest class of its active notices" {
  entries = entries_of("""
    A1 XALD {all_day} crane
    A2 XALD {all_day} RWY CLSD
    B1 XBRK {all_day} cancels A2
    C1 XCOL {evening} RWY CLSD
    """)
  stops = flights.parse("""
    Z1 XBRK departure {noon}
    F1 XCOL departure {noon}
    Z1 XALD alternate {noon}
    F1 XDUN destination {noon}
    Z1 XBRK destination {noon}
    """)
  [first, second] = brief(entries, stops) else panic("expected two flights")
  expect first.flight == "Z1" and first.strongest == :hazard
  expect first.stops.map(it => it.stop) == [stops[0], stops[2], stops[4]]
  expect second.flight == "F1" and second.strongest is none
  expect second.stops.map(it => it.is_airfield_named) == [true, false]
}
