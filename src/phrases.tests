fn class_of(body: Str, list: [Str]) -> Class { parse(list.join("\n")).read(body).class }

fn cancels_of(body: Str) -> List<Text> {
  list = "cancel: cancel\ncancel: cancel notice\nadvisory: does not cancel\ncancelled: cancelled"
  parse(list).read(body).cancels
}

test "a body that matches nothing is an advisory" {
  expect class_of("apron repainted", ["closure: clsd"]) == :advisory
  expect class_of("RWY CLSD", []) == :advisory
}

test "case and spacing don't matter" {
  expect class_of(each("rwy clsd", "RWY \t CLSD.", "Rwy\u{a0}Clsd"), ["Closure :RWY  clsd"])
    == :closure
  expect class_of(each("PISTE FERMÉE", "ferme\u{301}e"), ["closure: fermée"]) == :closure
}

test "the longest of overlapping phrases decides" {
  list = ["closure: closed", "advisory: no longer closed", "hazard: closed circuit fault"]
  expect class_of("RWY no longer closed", list) == :advisory
  expect class_of("no longer closed circuit fault", list) == :hazard
  expect class_of("RWY no longer closed, TWY closed", list) == :closure
}

test "length is counted in characters" {
  expect class_of("ééé x abcd", ["hazard: ééé x", "closure: x abcd"]) == :closure
}

test "a tie goes to the phrase listed first" {
  expect class_of("ice rwy wet", ["advisory: rwy wet", "hazard: ice rwy"]) == :advisory
  expect class_of("ice rwy wet", ["hazard: ice rwy", "advisory: rwy wet"]) == :hazard
  expect class_of("ice", ["hazard: ice", "closure: ICE"]) == :hazard
  expect class_of("ice", ["closure: ICE", "hazard: ice"]) == :closure
}

test "the strongest of separate phrases decides" {
  body = each("RWY CLSD due to bird activity", "bird activity, so RWY CLSD")
  expect class_of(body, ["hazard: bird activity", "closure: clsd"]) == :closure
}

test "a phrase doesn't match inside a word or a number" {
  list = ["hazard: ice", "hazard: stand 1"]
  expect class_of(each("service", "iced", "éice", "stand 12"), list) == :advisory
  expect class_of(each("snow/ice", "09ICE", "(ice)", "🧊ice", "stand 1a"), list) == :hazard
}

test "a combining mark doesn't end a word" {
  // Hindi's "closed" begins its word for "prisoner", whose last vowel is a mark.
  expect class_of("बंद", ["closure: बंद"]) == :closure
  expect class_of("बंदी", ["closure: बंद"]) == :advisory

  // A dotted capital I is folded to an i and a mark.
  expect class_of("İCE", ["hazard: ce"]) == :advisory
  expect cancels_of("İA1 cancelled").is_empty()
}

test "a longer phrase that ends inside a word doesn't hide a shorter one" {
  expect class_of("closed tonight", ["advisory: closed to", "closure: closed"]) == :closure
}

test "a cancellation phrase names the reference that follows it" {
  expect cancels_of(each("CANCEL a1/27", "Cancel notice A1/27.", "(cancel: #A1/27)")) == ["A1/27"]
  expect cancels_of("cancel B2; cancel A1,cancel b2") == ["A1", "B2"]
}

test "a reference that's only mentioned isn't cancelled" {
  expect cancels_of("cancel A1, A2 still applies") == ["A1"]
  expect cancels_of(each("see A1", "may cancel. A1 applies", "cancel A1's limit")).is_empty()
  expect cancels_of(each("may cancel.A1 applies", "(may cancel)A1 applies")).is_empty()
  expect cancels_of(each("does not cancel A1", "does not cancel notice A1")).is_empty()
}

test "a list that's set off at its far end is cancelled whole" {
  between = each(" ", ",", "&", " & ", " AND ", ", and ", " ,, and&")
  end = each(
    "",
    ", RWY open",
    ";B9",
    ". B9",
    ".RWY open",
    " .",
    "!",
    ")",
    ", and",
    ", B9's limit stays",
  )
  expect cancels_of("cancel: (A1{between}A2{between}A3{end}") == ["A1", "A2", "A3"]
}

test "of any other list, only the nearest reference is cancelled" {
  end = each(" stay", " and", " &", ": see below", "?", "(TWY B)", " and the rest.", " and B9's")
  expect cancels_of("cancel A1, A2, A3{end}") == ["A1"]
  expect cancels_of("cancel A1{each(" or ", "; ", ". ", " + ", " and #", " sand ")}A2") == ["A1"]
  expect cancels_of("cancel A1 and A2{each("'s", "’s", ".5", "/", "é")}") == ["A1"]
  expect cancels_of("cancel{each(",", " and", " &")} A1").is_empty()
}

test "only spaces may stand between a reference and the phrase after it" {
  expect cancels_of(each("a1/27 \t CANCELLED", "A1/27cancelled", "note:#A1/27 cancelled"))
    == ["A1/27"]
  expect cancels_of("{each("", "A1,", "A1.", "(A1)", "A1 and", "A1's", "éA1", "09/A1")} cancelled")
    .is_empty()
}

test "a list before its phrase is cancelled whole only if it's set off" {
  between = each(" ", ",", "&", ", and ")
  list = "A1{between}A2{between}A3 cancelled"
  for start in ["", "done, ", "B9;", "done.", "done! ", "see ( "] {
    expect cancels_of("{start}{list}") == ["A1", "A2", "A3"]
  }

  for start in ["see ", "done: ", "done, and ", "& ", "(done) ", "#", "B9 or "] {
    expect cancels_of("{start}{list}") == ["A3"]
  }
}

test "any body can be read" (body: Text, phrase: Text) {
  list = parse("{each("hazard", "cancel", "cancelled")}: {phrase}") catch _ { parse("hazard: é") }
  _ = list.read("{body}{phrase} {phrase}{body}")
}

expect parse("canceled: canceled") fails BadLines { .. }

test "every bad line of the list is reported" {
  expect parse("# a comment\nclsd\n\ndanger: ice\nhazard: \nhazard: 10:00") fails BadLines {
    lines: [
      BadLine { number: 2, reason: "expected a line such as \"closure: RWY CLSD\"" },
      BadLine {
        number: 4,
        reason: "\"danger\" isn't closure, hazard, advisory, cancel or cancelled",
      },
      BadLine { number: 5, reason: "the phrase is empty" },
    ],
  }
}

// An invisible character is read as if it weren't there, so what comes after it decides.
test "a phrase may hold a # only straight before one of the digits 0 to 9" {
  (start, end) = each(("", "4"), ("stand #4 closed", ""))
  expect parse("closure: {start}#\u{0}{end}") fails BadLines {
    lines: [BadLine { number: 1, reason: "the line holds a NUL, so the file may be damaged" }],
  }

  for code in 1..=0xffff {
    char = Char.of(u32(code)) else continue
    if char.is_space() and char != ' ' { continue }  // Some of these end the line.

    line = "closure: {start}#{char}{end}"
    if char is '0'..='9' or (unicode.is_default_ignorable(char) and end == "4") {
      expect parse(line) succeeds
    } else {
      expect parse(line) fails BadLines {
        lines: [BadLine { number: 1, reason: "a comment needs a line of its own" }],
      }
    }
  }
}

const example_list: [u8] = embed "../examples/phrases.txt"

// An advisory has to outdo each cancellation phrase that it overlaps, including any that's added.
test "no form of \"cancel\" in the example list survives a denial or a promise" {
  list = parse(example_list)
  verb = each("do", "does", "did", "can", "could", "must", "shall", "should", "will", "would")
  before = each("{verb} not", "{verb}n't", "{verb}n’t", "can't", "won't", "won’t", "cannot", "will")
  forms = example_list.utf8_lossy()
    .lines()
    .filter_map(line => line.strip_prefix("cancel: "))
    .filter(form => form.cut(' ').0 != "cancels")  // This can't follow another verb.
    .map(form => "{form} A1")
  expect not forms.is_empty()
  for form in forms {
    expect list.read(form).cancels == ["A1"]
    expect (form, list.read("{before} {form}")) == (form, list.read(""))
  }
}

test "each of the example list's phrases means the same with \"canceled\" as with \"cancelled\"" {
  list = parse(example_list)
  forms = example_list.utf8_lossy()
    .lines()
    .filter(line => not line.starts_with("#"))
    .filter_map(line => line.cut(':').1)
    .filter(form => form.contains("cancelled"))
  expect not forms.is_empty()
  for form in forms {
    body = "A1 {form} A2"
    expect (body, list.read(body.replace("cancelled", "canceled"))) == (body, list.read(body))
  }
}

// Most of these have no single character, so they're still a letter and a mark once folded.
test "no phrase or reference begins or ends between a letter and its mark" {
  list = parse("hazard: q\ncancelled: cancelled")
  for code in 0..=0x10ffff {
    mark = Char.of(u32(code)) else continue
    if unicode.category(mark) is not :nonspacing_mark | :spacing_mark { continue }
    if unicode.is_default_ignorable(mark) { continue }

    for body in ["q{mark}", "x{mark}q", "q{mark}x", "x{mark}{mark}q"] {
      expect (body, list.read(body).class) == (body, :advisory)
    }

    for body in ["x{mark}A1 cancelled", "A1x{mark} was cancelled"] {
      reading = list.read(body)
      expect (body, reading.cancels, reading.mentions) == (body, [], [])
    }
  }
}
