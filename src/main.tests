// These tests run the real main on a simulated machine.
import server/scenarios { CommandResult, run_command, start_command, write_file }
import ./command/harness {
  after_closures, classify, day_of, listed, phrase_list, shown, window, with_tool,
}

test "notices are grouped by airfield, with the strongest class first" with scenarios {
  day = """
    B7 XBRK {window} bird activity reported
    A3 XALD {window} apron repainted
    A2 XALD {window} new fuel supplier
    A101 XALD 2027-01-07T06:00Z PERM crane erected 300 ft
    A9 xald {window} RWY 09/27 CLSD

    """
  stdout = """
    XALD
      CLOSURE   A9    {shown}  RWY 09/27 CLSD
      HAZARD    A101  2027-01-07T06:00Z to PERM               crane erected 300 ft
      ADVISORY  A3    {shown}  apron repainted
      ADVISORY  A2    {shown}  new fuel supplier

    XBRK
      HAZARD    B7  {shown}  bird activity reported

    """
  with_tool(() => {
    write_file("day", day)
    expect run_command("-p phrases day") == CommandResult { stdout }
    expect classify(day) == CommandResult { stdout }
  })
}

test "a cancelled notice is removed, and the one that cancels it is shown" with scenarios {
  with_tool(() => {
    expect listed(classify(day_of(["RWY CLSD", "TWY CLSD", "Cancels a1"])))
      == ["CLOSURE A2", "ADVISORY A3"]
    expect listed(classify(day_of(["RWY CLSD", "cancels A1, crane remains"]))) == ["HAZARD A2"]
    expect listed(classify("A1 XALD {window} RWY CLSD\nB1 XBRK {window} cancels A1\n"))
      == ["ADVISORY B1"]
  })
}

test "a list of references is cancelled whole" with scenarios {
  with_tool(() => {
    expect classify(after_closures(["Cancels A1 and A2"]))
      == CommandResult { stdout: "XALD\n  ADVISORY  A3  {shown}  Cancels A1 and A2\n" }
  })
}

test "each reference of a list is judged alone" with scenarios {
  day = """
    A1 XALD {window} RWY 09 CLSD
    A2 XALD {window} TWY B closed
    B1 XBRK {window} crane erected 300 ft
    A3 XALD {window} CANCELS a1,A9, AND b1 & A4 A3; works complete
    A4 XALD {window} Apron closed

    """
  with_tool(() => {
    outcome = classify(day)
    expect listed(outcome) == ["CLOSURE A2", "CLOSURE A4", "ADVISORY A3"] and outcome.exit_code == 1
    expect outcome.stderr.lines() == [
      "notices: A3 can't cancel A3, which is its own reference",
      "notices: A3 can't cancel A4, which was issued after it",
      "notices: A3 can't cancel A9, which is unknown",
      "notices: A3 at XALD cancels B1 at XBRK",
    ]
  })
}

test "a reference may come before its phrase, alone or in a list" with scenarios {
  with_tool(() => {
    alone = classify(after_closures(["A2 cancelled"]))
    expect listed(alone) == ["CLOSURE A1", "ADVISORY A3"] and alone.exit_code == 0

    list = classify(after_closures(["crane", "Works complete, A1, a2 and A3 are cancelled."]))
    expect listed(list) == ["ADVISORY A4"] and list.exit_code == 0
  })
}

test "a phrase with no reference before it is reported once for each notice" with scenarios {
  with_tool(() => {
    day = after_closures(["Airshow cancelled", "Tour cancelled, race cancelled, cancels all"])
    outcome = classify(day)
    expect listed(outcome) == ["CLOSURE A1", "CLOSURE A2", "ADVISORY A3", "ADVISORY A4"]
    expect outcome.exit_code == 1
    expect outcome.stderr.lines() == [
      "notices: A3 has a cancellation phrase with no reference before it",
      "notices: A4 has a cancellation phrase with no reference after it",
      "notices: A4 has a cancellation phrase with no reference before it",
    ]
  })
}

test "a cancelling notice that mentions one that stays is reported" with scenarios {
  with_tool(() => {
    forward = classify(after_closures(["Cancels A1, A2 remains in force"]))
    expect listed(forward) == ["CLOSURE A2", "ADVISORY A3"] and forward.exit_code == 1
    expect forward.stderr == "notices: A3 mentions A2, which was not cancelled\n"

    // The last notice's cancellation phrase is overruled, so its mention raises no doubt.
    backward = classify(after_closures(["crane", "See A1, A2 cancelled", "A3 not cancelled"]))
    expect listed(backward) == ["CLOSURE A1", "HAZARD A3", "ADVISORY A4", "ADVISORY A5"]
    expect backward.stderr == "notices: A4 mentions A1, which was not cancelled\n"
    expect backward.exit_code == 1
  })
}

test "a mention is no doubt if anything in the day cancels its notice" with scenarios {
  with_tool(() => {
    bodies: List<Text> = ["Cancels A1 (runway) and A2 (taxiway)", "Cancels A2, RWY27 open"]
    outcome = classify(after_closures(each(bodies, bodies.reversed())))
    expect listed(outcome) == ["ADVISORY A3", "ADVISORY A4"] and outcome.exit_code == 0
  })
}

test "a mention is a whole run of letters, digits, slashes and hyphens" with scenarios {
  with_tool(() => {
    body = each("a2's", "(A2)", "\"A2\"", "x.A2.5", "x_A2")
    expect classify(after_closures(["cancels A1; {body}"])).stderr
      == "notices: A3 mentions A2, which was not cancelled\n"
    expect classify(after_closures(["cancels A1; A22 XA2 ÉA2 A2é A2/27 A2- -A2"])).exit_code == 0
  })
}

test "doubts come last, once each and in order, whatever --at is" with scenarios {
  day = """
    B1 XALD {window} cancels A2
    A2 XALD {window} RWY CLSD
    A10 XALD {window} TWY CLSD
    Z1 XALD {window} cancels nothing in A2, a10 or a2
    C1 XALD {window} cancels C1; see B1 and D1
    D1 XALD {window} crane

    """
  with_tool(() => {
    outcome = run_command(each("-p phrases", "-p phrases --at 2027-01-08T00:00Z"), input: day)
    expect outcome.exit_code == 1
    expect outcome.stderr.lines() == [
      "notices: B1 can't cancel A2, which was issued after it",
      "notices: C1 can't cancel C1, which is its own reference",
      "notices: Z1 has a cancellation phrase with no reference after it",
      "notices: Z1 mentions A10, which was not cancelled",
      "notices: Z1 mentions A2, which was not cancelled",
      "notices: C1 mentions B1, which was not cancelled",
    ]
  })
}

test "cancelling a cancellation brings nothing back" with scenarios {
  with_tool(() => {
    expect listed(classify(day_of(["RWY CLSD", "cancels A1", "cancels A2"]))) == ["ADVISORY A3"]
  })
}

test "a notice can't cancel an unknown one, a later one or itself" with scenarios {
  with_tool(() => {
    outcome = classify(day_of(["cancels A30", "cancels A3", "RWY CLSD", "cancels A4"]))
    expect listed(outcome) == ["CLOSURE A3", "ADVISORY A1", "ADVISORY A2", "ADVISORY A4"]
    expect outcome.exit_code == 1
    expect outcome.stderr.lines() == [
      "notices: A1 can't cancel A30, which is unknown",
      "notices: A2 can't cancel A3, which was issued after it",
      "notices: A4 can't cancel A4, which is its own reference",
    ]
  })
}

test "a cancellation with no reference is reported, and others beside it work" with scenarios {
  with_tool(() => {
    outcome = classify(day_of(["RWY CLSD", "cancels A1 and cancels the rest"]))
    expect listed(outcome) == ["ADVISORY A2"] and outcome.exit_code == 1
    expect outcome.stderr == "notices: A2 has a cancellation phrase with no reference after it\n"
  })
}

test "cancelling a notice twice is no mistake" with scenarios {
  with_tool(() => {
    outcome = classify(day_of(["RWY CLSD", "cancels A1", "cancels A1"]))
    expect outcome.exit_code == 0 and outcome.stderr.is_empty()
  })
}

test "--at shows the notices that are valid at that minute" with scenarios {
  day = "A1 XALD {window} RWY CLSD\nA2 XALD 2027-01-07T18:00Z PERM crane\n"
  with_tool(() => {
    write_file("day", day)
    expect listed(run_command("-p phrases day --at 2027-01-07T05:59Z")).is_empty()
    expect listed(run_command("-p phrases day --at 2027-01-07T06:00Z")) == ["CLOSURE A1"]
    expect listed(run_command("-p phrases day --at 2027-01-07T18:00Z"))
      == ["CLOSURE A1", "HAZARD A2"]
    expect listed(run_command("-p phrases day --at 2027-01-07T18:01Z")) == ["HAZARD A2"]
    expect listed(run_command("-p phrases day --at 9999-12-31T23:59Z")) == ["HAZARD A2"]

    refused = run_command("-p phrases day --at noon")
    expect refused.exit_code == 2 and refused.stderr.contains("such as 2027-01-07T06:00Z")
  })
}

test "a cancellation holds outside its own window" with scenarios {
  day = "A1 XALD 2027-01-07T00:00Z PERM RWY CLSD\nA2 XALD {window} cancels A1\n"
  stdout = "No active notices.\n"
  stderr = "notices: A2 cancels A1, but isn't valid until 2027-01-07T06:00Z\n"
  with_tool(() => {
    expect run_command("-p phrases --at 2027-01-07T05:00Z", input: day)
      == CommandResult { exit_code: 1, stdout, stderr }
    expect run_command("-p phrases --at 2027-01-07T19:00Z", input: day) == CommandResult { stdout }
  })
}

test "--at warns of a notice that's removed before its cancellation starts" with scenarios {
  day = "A1 XALD 2027-01-07T06:00Z PERM RWY 09 CLSD\nA2 XALD 2027-01-07T18:00Z PERM Cancels A1\n"
  with_tool(() => {
    expect run_command("-p phrases --at 2027-01-07T{each("06:00", "12:00", "17:59")}Z", input: day)
      == CommandResult {
        exit_code: 1,
        stdout: "No active notices.\n",
        stderr: "notices: A2 cancels A1, but isn't valid until 2027-01-07T18:00Z\n",
      }

    expect classify(day).exit_code == 0
  })
}

test "a cancellation isn't early once it starts, or if its target isn't valid" with scenarios {
  day = """
    A1 XALD 2027-01-07T06:00Z PERM Resurfacing,
      RWY09 CLSD 0600-1800 daily
      starting on 2027-01-07
    A2 XALD 2027-01-07T06:00Z PERM crane erected
    A3 XALD 2027-01-07T12:01Z PERM TWY B closed
    A4 XALD 2027-01-07T12:00Z PERM Cancels A2
    A5 XALD 2027-01-07T06:00Z 2027-01-07T11:59Z TWY C closed
    A6 XALD 2027-01-07T18:00Z PERM Cancels A3 and A5

    """
  with_tool(() => {
    outcome = run_command("-p phrases --at 2027-01-07T12:00Z", input: day)
    expect listed(outcome) == ["CLOSURE A1", "ADVISORY A4"] and outcome.exit_code == 0
  })
}

test "a cancellation at another airfield takes effect, and is reported" with scenarios {
  day = """
    A101 XALD {window} RWY 09 CLSD
    A110 XBRK {window} crane erected
    A111 XBRK {window} Cancels A101

    """
  stdout = """
    XBRK
      HAZARD    A110  {shown}  crane erected
      ADVISORY  A111  {shown}  Cancels A101

    """
  stderr = "notices: A111 at XBRK cancels A101 at XALD\n"
  with_tool(() => {
    expect run_command(each("-p phrases", "-p phrases --at 2027-01-07T12:00Z"), input: day)
      == CommandResult { exit_code: 1, stdout, stderr }
  })
}

test "only the part of a list that's at another airfield is reported" with scenarios {
  body = "Works complete, A1, a2 and B1 are cancelled."
  day = after_closures([]) + "B1 XBRK {window} crane erected 300 ft\nA3 XALD {window} {body}\n"
  with_tool(() => {
    expect classify(day) == CommandResult {
      exit_code: 1,
      stdout: "XALD\n  ADVISORY  A3  {shown}  {body}\n",
      stderr: "notices: A3 at XALD cancels B1 at XBRK\n",
    }
  })
}

test "early cancellations and then those from elsewhere come last, once for each pair"
    with scenarios {
  day = """
    A2 XALD {window} RWY CLSD
    A10 xald {window} TWY CLSD
    A3 XALD {window} crane
    Z1 XBRK 2027-01-07T13:00Z PERM cancels A2, A10, a2; cancels A10, A9, C1, Z1; see A3
    C1 XALD 2027-01-07T14:00Z PERM cancels Z1, A2

    """
  with_tool(() => {
    expect run_command("-p phrases --at 2027-01-07T12:00Z", input: day).stderr.lines() == [
      "notices: Z1 can't cancel A9, which is unknown",
      "notices: Z1 can't cancel C1, which was issued after it",
      "notices: Z1 can't cancel Z1, which is its own reference",
      "notices: Z1 mentions A3, which was not cancelled",
      "notices: Z1 cancels A10, but isn't valid until 2027-01-07T13:00Z",
      "notices: Z1 cancels A2, but isn't valid until 2027-01-07T13:00Z",
      "notices: C1 cancels A2, but isn't valid until 2027-01-07T14:00Z",
      "notices: Z1 at XBRK cancels A10 at XALD",
      "notices: Z1 at XBRK cancels A2 at XALD",
      "notices: C1 at XALD cancels Z1 at XBRK",
    ]
  })
}

test "an empty day says so, and is reported" with scenarios {
  stderr = "notices: no notices were read\n"
  with_tool(() => {
    expect classify(each("", "\n", " ", "\u{feff}"))
      == CommandResult { exit_code: 1, stdout: "No active notices.\n", stderr }
  })
}

test "a phrase list with no phrase is reported" with scenarios {
  with_tool(() => {
    write_file("phrases", each("", "\u{feff} \r\n", "# closure: clsd\n\n"))
    expect classify(day_of(["RWY 09 CLSD"])) == CommandResult {
      exit_code: 1,
      stdout: "XALD\n  ADVISORY  A1  {shown}  RWY 09 CLSD\n",
      stderr: "notices: no phrases were read\n",
    }
  })
}

test "warnings of empty files come before all others" with scenarios {
  with_tool(() => {
    write_file("phrases", "")
    expect classify("").stderr == "notices: no phrases were read\nnotices: no notices were read\n"
    expect classify("A1 XALD {window} or {window}").stderr.lines() == [
      "notices: no phrases were read",
      "notices: A1 may have another notice inside its body",
      "notices: A1 may be cut off, since no line break ends it",
    ]
  })
}

test "a day isn't empty just because nothing in it is listed" with scenarios {
  with_tool(() => {
    expect run_command("-p phrases --at 2027-01-07T19:00Z", input: day_of(["CLSD", "cancels A1"]))
      == CommandResult { stdout: "No active notices.\n" }
  })
}

test "a body can't control the terminal" with scenarios {
  with_tool(() => {
    expect classify("A1 XALD {window} up\t\u{1b}[2J").stdout.ends_with("  up \u{fffd}[2J\n")
  })
}

test "an invisible character neither hides a closure nor changes what's cancelled" with scenarios {
  with_tool(() => {
    write_file("phrases", example_phrases)
    expect listed(classify(day_of(["RWY clo\u{ad}sed"]))) == ["CLOSURE A1"]
    expect effect_of("Can\u{ad}cels A1") == ("A1", "")
    expect effect_of("Cancels A1, A\u{200b}2") == ("A1 A2", "")
    expect effect_of("Do not\u{200b} cancel A1") == ("", "")
  })
}

test "a non-breaking hyphen doesn't cut a reference in two" with scenarios {
  start = "A1 XALD {window} RWY CLSD\nNW-A1 XALD {window} TWY CLSD\nB1 XALD {window}"
  with_tool(() => {
    expect listed(classify("{start} NW\u{2011}A1 cancelled")) == ["CLOSURE A1", "ADVISORY B1"]
    expect listed(classify("{start} Cancels A1, NW\u{2011}A1")) == ["ADVISORY B1"]
  })
}

test "nothing is listed unless all the notices can be read" with scenarios {
  stderr = """
    notices: standard input, line 2: A1 is already used on line 1
    notices: standard input, line 3: expected a reference, an airfield, a start, an end and a body

    """
  with_tool(() => {
    expect classify("A1 XALD {window} one\nA1 XALD {window} two\nRWY CLSD")
      == CommandResult { exit_code: 2, stderr }
    expect run_command(each("-p phrases gone", "-p gone"))
      == CommandResult { exit_code: 2, stderr: "notices: \"gone\": no such file or folder\n" }
  })
}

test "a notice can't hide behind another kind of line break" with scenarios {
  with_tool(() => {
    outcome = classify("A1 XALD {window} fuel\u{2028}B1 XBRK {window} RWY CLSD")
    expect outcome.exit_code == 2 and outcome.stdout.is_empty()
    expect outcome.stderr
      == "notices: standard input, line 1: lines must end with LF or CR LF, not U+2028\n"
  })
}

const holds_nul = "the line holds a NUL, so the file may be damaged"

test "a block of zeros can't swallow the notices under it" with scenarios {
  zeros = "\u{0}".repeat(40)
  day = day_of(["crane erected", "Fuel on{zeros}09 CLSD", "TWY B closed"])
  with_tool(() => {
    expect classify(day)
      == CommandResult { exit_code: 2, stderr: "notices: standard input, line 2: {holds_nul}\n" }
  })
}

test "a NUL is refused even in a continuation or a comment" with scenarios {
  with_tool(() => {
    expect classify("A1 XALD {window} RWY\n  09\u{0}\n")
      == CommandResult { exit_code: 2, stderr: "notices: standard input, line 2: {holds_nul}\n" }

    write_file("phrases", "hazard: crane\n# Clos\u{0}\u{0}\u{0}: clsd\n")
    expect classify(day_of(["RWY CLSD"]))
      == CommandResult { exit_code: 2, stderr: "notices: phrases, line 2: {holds_nul}\n" }
  })
}

test "a notice that's joined to the one before is reported, and listed as read" with scenarios {
  body = "Fuel from the north apron onlyB1 XBRK {window} RWY 09 CLSD"
  with_tool(() => {
    expect classify("A1 XALD {window} {body}\n") == CommandResult {
      exit_code: 1,
      stdout: "XALD\n  CLOSURE   A1  {shown}  {body}\n",
      stderr: "notices: A1 may have another notice inside its body\n",
    }
  })
}

test "a joined notice is reported even if it's cancelled or outside --at" with scenarios {
  day = """
    A1 XALD {window} Fuel onlyB1 XBRK 2027-01-07t06:00z\tperm RWY 09 CLSD
    A2 XALD {window} Cancels A1

    """
  with_tool(() => {
    expect run_command("-p phrases --at 2027-01-07T20:00Z", input: day) == CommandResult {
      exit_code: 1,
      stdout: "No active notices.\n",
      stderr: "notices: A1 may have another notice inside its body\n",
    }
  })
}

test "times in a body that aren't written as a window aren't reported" with scenarios {
  first = "RWY 09 CLSD 2027-01-07T09:00Z to 2027-01-07T12:00Z"
  second = "crane PERM 2027-01-07T09:00Z"
  with_tool(() => {
    expect classify("A1 XALD {window} {first}\nA2 XALD {window} {second}\n  ") == CommandResult {
      stdout: "XALD\n  CLOSURE   A1  {shown}  {first}\n  HAZARD    A2  {shown}  {second}\n",
    }
  })
}

test "a last notice with no line break is reported, and listed as read" with scenarios {
  day = """
    A1 XALD {window} RWY 09 CLSD
    A12 XALD {window} crane erected
    A13 XALD {window} Cancels A1
    """
  stdout = """
    XALD
      HAZARD    A12  {shown}  crane erected
      ADVISORY  A13  {shown}  Cancels A1

    """
  stderr = "notices: A13 may be cut off, since no line break ends it\n"
  with_tool(() => {
    expect classify(day) == CommandResult { exit_code: 1, stdout, stderr }
  })
}

test "a notice that's cut off is reported even if it's outside --at" with scenarios {
  day = "A1 XALD {window} crane erected\r\nA2 XALD 2027-01-07T15:00Z PERM RWY CL"
  with_tool(() => {
    expect run_command("-p phrases --at 2027-01-07T12:00Z", input: day) == CommandResult {
      exit_code: 1,
      stdout: "XALD\n  HAZARD    A1  {shown}  crane erected\n",
      stderr: "notices: A2 may be cut off, since no line break ends it\n",
    }
  })
}

// This goes by the damage that was done, and not by the rule that finds it.
test "a file that's cut anywhere but just after a line break never passes for whole"
    with scenarios {
  day =
    "A1 XALD {window} fermé\r\n\nA12 XALD 2027-01-07T06:00Z PERM ice \nA13 X {window} cancels A12\n"
  with_tool(() => {
    for size in 1..=day.size {
      kept = day.bytes[..size]
      outcome = run_command("-p phrases", input: kept)
      is_told = match outcome.exit_code {
        1 => outcome.stderr.contains("may be cut off")
        2 => outcome.stdout.is_empty()
        else => false
      }

      expect (size, is_told) == (size, not kept.ends_with("\n"))
    }
  })
}

test "warnings of damage come first, and once for each notice" with scenarios {
  day = """
    B1 XBRK {window} cancels A9, {window} or {window}
    A2 XALD {window} cancels nothing in B1
    A1 XALD {window} 2027-01-07T18:00Z 2027-01-07T06:00Z
    """
  with_tool(() => {
    expect classify(day).stderr.lines() == [
      "notices: B1 may have another notice inside its body",
      "notices: A1 may have another notice inside its body",
      "notices: A1 may be cut off, since no line break ends it",
      "notices: B1 can't cancel A9, which is unknown",
      "notices: A2 has a cancellation phrase with no reference after it",
      "notices: A2 mentions B1, which was not cancelled",
    ]
  })
}

test "nothing is listed without a good phrase list" with scenarios {
  with_tool(() => {
    expect run_command("").exit_code == 2
    write_file("phrases", "closure: clsd\nhazard:")
    expect classify("A1 XALD {window} RWY CLSD")
      == CommandResult { exit_code: 2, stderr: "notices: phrases, line 2: the phrase is empty\n" }
  })
}

test "a comment after a phrase is refused, and can't switch it off" with scenarios {
  (list, number) =
    each(("hazard: crane\nclosure: clsd # runway\n", 2), ("closure: stand #4 closed#apron\n", 1))
  stderr = "notices: phrases, line {number}: a comment needs a line of its own\n"
  with_tool(() => {
    write_file("phrases", list)
    expect classify(day_of(["RWY 09 CLSD"])) == CommandResult { exit_code: 2, stderr }
  })
}

test "a # may begin a comment line, come before a digit, or be anywhere in a body" with scenarios {
  stdout = """
    XALD
      CLOSURE   A2  {shown}  STAND #4 CLOSED
      ADVISORY  A1  {shown}  Stand # 5 closed

    """
  with_tool(() => {
    write_file("phrases", "# Stands # and aprons\n  # indented\nclosure: stand #4 closed\n")
    expect classify(day_of(["Stand # 5 closed", "STAND #4 CLOSED"])) == CommandResult { stdout }
  })
}

test "a second phrase list is refused, and can't replace the first" with scenarios {
  with_tool(() => {
    write_file("hazards", "hazard: ice")
    outcome = run_command("-p phrases {each("-p", "--phrases")} hazards", input: day_of(["CLSD"]))
    expect outcome.exit_code == 2 and outcome.stdout.is_empty()
    expect outcome.stderr.contains("was given twice")
  })
}

test "a second time is refused, and can't replace the first" with scenarios {
  with_tool(() => {
    times = "--at 2027-01-07T06:00Z --at 2027-01-07T19:00Z"
    outcome = run_command("-p phrases {times}", input: day_of(["CLSD"]))
    expect outcome.exit_code == 2 and outcome.stdout.is_empty()
    expect outcome.stderr.contains("was given twice")
  })
}

test "a reader that goes away ends the tool with 141" with scenarios {
  with_tool(() => {
    write_file("day", "")
    process = start_command("-p phrases day")
    process.close_output()
    expect process.wait_for_exit(1m) == 141
  })
}

const example_phrases: [u8] = embed "../examples/phrases.txt"
const example_day: [u8] = embed "../examples/day.txt"

test "the example phrases cancel a notice whose reference comes first" with scenarios {
  with_tool(() => {
    write_file("phrases", example_phrases)
    body = each(
      "A2 cancelled",
      "A2 is cancelled",
      "A2 are cancelled",
      "A1 is not cancelled; A2 is cancelled",
    )
    expect listed(classify(after_closures([body]))) == ["CLOSURE A1", "ADVISORY A3"]
  })
}

test "the example phrases know the spelling \"canceled\"" with scenarios {
  with_tool(() => {
    write_file("phrases", example_phrases)
    expect effect_of("A1 canceled") == ("A1", "")
  })
}

test "the example phrases know a denied or promised cancellation" with scenarios {
  with_tool(() => {
    write_file("phrases", example_phrases)
    phrase = each("don't cancel", "will cancel", "not cancelled")
    outcome = classify(after_closures(["A2 {phrase}{each("", " notice")} A1"]))
    expect listed(outcome) == ["CLOSURE A1", "CLOSURE A2", "ADVISORY A3"] and outcome.exit_code == 0
  })
}

test "the example phrases know \"cannot cancel\", and a denial of CNL" with scenarios {
  with_tool(() => {
    write_file("phrases", example_phrases)
    expect effect_of(each("Do not CNL A1", "Cannot cancel A1", "Didn't cancel A1")) == ("", "")
  })
}

test "the README's example" with scenarios {
  with_tool(() => {
    write_file("phrases", example_phrases)
    outcome = run_command("-p phrases", input: example_day)
    expect outcome.exit_code == 0
    expect listed(outcome)
      == ["CLOSURE A103", "HAZARD A102", "ADVISORY A101", "HAZARD B202", "ADVISORY B203"]
  })
}

// Returns which of A1, A2 and A3 the body cancels, and which it raises a doubt about.
fn effect_of(body: Str) -> (Text, Text) {
  outcome = classify(day_of(["RWY CLSD", "RWY CLSD", "RWY CLSD", body]))
  names: List<Text> = ["A1", "A2", "A3"]
  cancelled = names.filter(name => not listed(outcome).has("CLOSURE {name}"))
  doubted = names.filter(name => outcome.stderr.contains("A4 mentions {name},"))
  (cancelled.join(" "), doubted.join(" "))
}

test "the README's limits of the cancellation rules" with scenarios {
  with_tool(() => {
    write_file("phrases", example_phrases)
    expect effect_of("Cancels A1, A2 and A3.") == ("A1 A2 A3", "")
    expect effect_of("Works complete, A1 and A2 are cancelled") == ("A1 A2", "")
    expect effect_of("Cancels A1, A2 remains in force") == ("A1", "A2")
    expect effect_of("Cancels A1 and A2 from noon") == ("A1", "A2")
    expect effect_of("Cancels A1 (runway) and A2 (taxiway)") == ("A1", "A2")
    expect effect_of("Update: A1 and A2 cancelled") == ("A2", "A1")
    expect effect_of("A1 has been cancelled") == ("", "A1")

    expect effect_of("Cancels A1, A2, however, remains") == ("A1 A2", "")
    expect effect_of("may cancel A1") == ("A1", "")
    expect effect_of("Work on TWY A1 cancelled") == ("A1", "")
    expect effect_of("RWY CLSD until A1 is cancelled") == ("A1", "")
    expect effect_of("A1 withdrawn") == ("", "")
    expect effect_of("Cancellation of A1") == ("", "")

    start = "A1 X {window} CLSD\nNW-A1 X {window} CLSD\nWIP12 X {window} CLSD\nB1 X {window}"
    dash = classify("{start} NW–A1 cancelled\n")
    expect listed(dash) == ["CLOSURE NW-A1", "CLOSURE WIP12", "ADVISORY B1"] and dash.exit_code == 0
    inside = classify("{start} Cancels WIP12\n")
    expect listed(inside) == ["CLOSURE A1", "CLOSURE NW-A1", "HAZARD B1"] and inside.exit_code == 0

    range = each("A1-A3", "A1/A2")
    expect effect_of("Cancels {range}") == ("", "")
    expect classify(day_of(["Cancels {range}"])).stderr
      == "notices: A1 can't cancel {range}, which is unknown\n"
  })
}

test "length settles phrases that overlap, and the strongest of the rest decides" with scenarios {
  list = """
    closure: closed
    advisory: no longer closed
    advisory: rwy wet
    hazard: ice rwy
    hazard: bird activity

    """
  day = day_of([
    "TWY B no longer closed",
    "ice rwy wet",
    "ice rwy 09",
    "Closed due to bird activity",
    "RWY no longer closed, TWY closed",
  ])
  stdout = """
    XALD
      CLOSURE   A4  {shown}  Closed due to bird activity
      CLOSURE   A5  {shown}  RWY no longer closed, TWY closed
      HAZARD    A3  {shown}  ice rwy 09
      ADVISORY  A1  {shown}  TWY B no longer closed
      ADVISORY  A2  {shown}  ice rwy wet

    """
  with_tool(() => {
    write_file("phrases", list)
    expect classify(day) == CommandResult { stdout }
  })
}

test "phrases match whole words in any case, and accents count" with scenarios {
  day = day_of([
    "Fuel service resumed",
    "RWY27CLSD",
    "PISTE FERMÉE",
    "piste fermee",
    "snow/ICE on apron",
  ])
  stdout = """
    XALD
      CLOSURE   A2  {shown}  RWY27CLSD
      CLOSURE   A3  {shown}  PISTE FERMÉE
      HAZARD    A5  {shown}  snow/ICE on apron
      ADVISORY  A1  {shown}  Fuel service resumed
      ADVISORY  A4  {shown}  piste fermee

    """
  with_tool(() => {
    write_file("phrases", "closure: clsd\nclosure: fermée\nhazard: ice\n")
    expect classify(day) == CommandResult { stdout }
  })
}

test "a file may begin with a byte order mark, and a field may be in any case" with scenarios {
  day = """
    \u{feff}b1 xbrk 2027-01-07T06:00Z 2027-01-07T12:00Z crane erected
    A1 XALD 2027-01-07T12:00Z perm RWY 09 CLSD
    C1 XCOL 2027-01-07T06:00Z PERM RWY 18 CLSD
    C2 XCOL 2027-01-07T07:00Z 2027-01-07T08:00Z Cancels C1

    """
  stdout = """
    XALD
      CLOSURE   A1  2027-01-07T12:00Z to PERM               RWY 09 CLSD

    XBRK
      HAZARD    B1  2027-01-07T06:00Z to 2027-01-07T12:00Z  crane erected

    """
  with_tool(() => {
    write_file("phrases", "\u{feff}{phrase_list}")
    expect run_command("-p phrases --at 2027-01-07T12:00Z", input: day) == CommandResult { stdout }
  })
}

test "a notice that cancels itself stays, and one that was cancelled stays removed" with scenarios {
  day = day_of(["RWY 09 CLSD", "Cancels A1", "Cancels A2", "TWY B closed, cancels A4"])
  stdout = """
    XALD
      CLOSURE   A4  {shown}  TWY B closed, cancels A4
      ADVISORY  A3  {shown}  Cancels A2

    """
  stderr = "notices: A4 can't cancel A4, which is its own reference\n"
  with_tool(() => {
    expect classify(day) == CommandResult { exit_code: 1, stdout, stderr }
  })
}

test "a body is printed as it was written, apart from its control characters" with scenarios {
  day = """
    A1 XALD {window} RWY clo\u{ad}sed
    NW-A1 XALD {window} TWY B CLSD
    A2 XALD {window} NW\u{2011}A1 cancelled
    A3 XALD {window} crane\tup\u{1b}[2J

    """
  stdout = """
    XALD
      CLOSURE   A1  {shown}  RWY clo\u{ad}sed
      HAZARD    A3  {shown}  crane up\u{fffd}[2J
      ADVISORY  A2  {shown}  NW\u{2011}A1 cancelled

    """
  with_tool(() => { expect classify(day) == CommandResult { stdout } })
}

test "a reference that's used twice is refused, by the file's own line numbers" with scenarios {
  stderr = "notices: day, line 4: A1 is already used on line 1\n"
  with_tool(() => {
    write_file("day", "A1 XALD {window} RWY 09\n  CLSD\n\na1 XBRK {window} crane erected\n")
    expect run_command("-p phrases day") == CommandResult { exit_code: 2, stderr }
  })
}

test "a NUL among the flights is reported after a bad notice" with scenarios {
  stderr = """
    notices: standard input, line 1: expected a reference, an airfield, a start, an end and a body
    notices: flights, line 2: {holds_nul}

    """
  with_tool(() => {
    write_file("flights", "XY101 XALD departure 2027-01-07T09:00Z 2027-01-07T10:00Z\n\u{0}\u{0}\n")
    expect run_command("-p phrases --flights flights", input: "RWY 09 CLSD\n")
      == CommandResult { exit_code: 2, stderr }
  })
}
