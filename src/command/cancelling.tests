// What cancellations remove, and the warnings about them.
import server/scenarios { CommandResult, run_command }
import ./harness { after_closures, classify, day_of, listed, shown, window, with_tool }

test "a cancelled notice is removed, and the one that cancels it is shown" with scenarios {
  with_tool(() => {
    expect listed(classify(day_of(["RWY CLSD", "TWY CLSD", "Cancels a1"])))
      == ["CLOSURE A2", "ADVISORY A3"]
    expect listed(classify(day_of(["RWY CLSD", "cancels A1, crane remains"]))) == ["HAZARD A2"]
    expect listed(classify("A1 XALD {window} RWY CLSD\nB1 XBRK {window} cancels A1\n"))
      == ["ADVISORY B1"]
  })
}

test "a list of references is cancelled whole" with scenarios {
  with_tool(() => {
    expect classify(after_closures(["Cancels A1 and A2"]))
      == CommandResult { stdout: "XALD\n  ADVISORY  A3  {shown}  Cancels A1 and A2\n" }
  })
}

test "each reference of a list is judged alone" with scenarios {
  day = """
    A1 XALD {window} RWY 09 CLSD
    A2 XALD {window} TWY B closed
    B1 XBRK {window} crane erected 300 ft
    A3 XALD {window} CANCELS a1,A9, AND b1 & A4 A3; works complete
    A4 XALD {window} Apron closed

    """
  with_tool(() => {
    outcome = classify(day)
    expect listed(outcome) == ["CLOSURE A2", "CLOSURE A4", "ADVISORY A3"] and outcome.exit_code == 1
    expect outcome.stderr.lines() == [
      "notices: A3 can't cancel A3, which is its own reference",
      "notices: A3 can't cancel A4, which was issued after it",
      "notices: A3 can't cancel A9, which is unknown",
      "notices: A3 at XALD cancels B1 at XBRK",
    ]
  })
}

test "a reference may come before its phrase, alone or in a list" with scenarios {
  with_tool(() => {
    alone = classify(after_closures(["A2 cancelled"]))
    expect listed(alone) == ["CLOSURE A1", "ADVISORY A3"] and alone.exit_code == 0

    list = classify(after_closures(["crane", "Works complete, A1, a2 and A3 are cancelled."]))
    expect listed(list) == ["ADVISORY A4"] and list.exit_code == 0
  })
}

test "a non-breaking hyphen doesn't cut a reference in two" with scenarios {
  start = "A1 XALD {window} RWY CLSD\nNW-A1 XALD {window} TWY CLSD\nB1 XALD {window}"
  with_tool(() => {
    expect listed(classify("{start} NW\u{2011}A1 cancelled")) == ["CLOSURE A1", "ADVISORY B1"]
    expect listed(classify("{start} Cancels A1, NW\u{2011}A1")) == ["ADVISORY B1"]
  })
}

test "cancelling a cancellation brings nothing back" with scenarios {
  with_tool(() => {
    expect listed(classify(day_of(["RWY CLSD", "cancels A1", "cancels A2"]))) == ["ADVISORY A3"]
  })
}

test "cancelling a notice twice is no mistake" with scenarios {
  with_tool(() => {
    outcome = classify(day_of(["RWY CLSD", "cancels A1", "cancels A1"]))
    expect outcome.exit_code == 0 and outcome.stderr.is_empty()
  })
}

test "a notice can't cancel an unknown one, a later one or itself" with scenarios {
  with_tool(() => {
    outcome = classify(day_of(["cancels A30", "cancels A3", "RWY CLSD", "cancels A4"]))
    expect listed(outcome) == ["CLOSURE A3", "ADVISORY A1", "ADVISORY A2", "ADVISORY A4"]
    expect outcome.exit_code == 1
    expect outcome.stderr.lines() == [
      "notices: A1 can't cancel A30, which is unknown",
      "notices: A2 can't cancel A3, which was issued after it",
      "notices: A4 can't cancel A4, which is its own reference",
    ]
  })
}

test "a notice that cancels itself stays, and one that was cancelled stays removed" with scenarios {
  day = day_of(["RWY 09 CLSD", "Cancels A1", "Cancels A2", "TWY B closed, cancels A4"])
  stdout = """
    XALD
      CLOSURE   A4  {shown}  TWY B closed, cancels A4
      ADVISORY  A3  {shown}  Cancels A2

    """
  stderr = "notices: A4 can't cancel A4, which is its own reference\n"
  with_tool(() => {
    expect classify(day) == CommandResult { exit_code: 1, stdout, stderr }
  })
}

test "a cancellation with no reference is reported, and others beside it work" with scenarios {
  with_tool(() => {
    outcome = classify(day_of(["RWY CLSD", "cancels A1 and cancels the rest"]))
    expect listed(outcome) == ["ADVISORY A2"] and outcome.exit_code == 1
    expect outcome.stderr == "notices: A2 has a cancellation phrase with no reference after it\n"
  })
}

test "a phrase with no reference before it is reported once for each notice" with scenarios {
  with_tool(() => {
    day = after_closures(["Airshow cancelled", "Tour cancelled, race cancelled, cancels all"])
    outcome = classify(day)
    expect listed(outcome) == ["CLOSURE A1", "CLOSURE A2", "ADVISORY A3", "ADVISORY A4"]
    expect outcome.exit_code == 1
    expect outcome.stderr.lines() == [
      "notices: A3 has a cancellation phrase with no reference before it",
      "notices: A4 has a cancellation phrase with no reference after it",
      "notices: A4 has a cancellation phrase with no reference before it",
    ]
  })
}

test "a cancelling notice that mentions one that stays is reported" with scenarios {
  with_tool(() => {
    forward = classify(after_closures(["Cancels A1, A2 remains in force"]))
    expect listed(forward) == ["CLOSURE A2", "ADVISORY A3"] and forward.exit_code == 1
    expect forward.stderr == "notices: A3 mentions A2, which was not cancelled\n"

    // The last notice's cancellation phrase is overruled, so its mention raises no doubt.
    backward = classify(after_closures(["crane", "See A1, A2 cancelled", "A3 not cancelled"]))
    expect listed(backward) == ["CLOSURE A1", "HAZARD A3", "ADVISORY A4", "ADVISORY A5"]
    expect backward.stderr == "notices: A4 mentions A1, which was not cancelled\n"
    expect backward.exit_code == 1
  })
}

test "a mention is no doubt if anything in the day cancels its notice" with scenarios {
  with_tool(() => {
    bodies: List<Text> = ["Cancels A1 (runway) and A2 (taxiway)", "Cancels A2, RWY27 open"]
    outcome = classify(after_closures(each(bodies, bodies.reversed())))
    expect listed(outcome) == ["ADVISORY A3", "ADVISORY A4"] and outcome.exit_code == 0
  })
}

test "a mention is a whole run of letters, digits, slashes and hyphens" with scenarios {
  with_tool(() => {
    body = each("a2's", "(A2)", "\"A2\"", "x.A2.5", "x_A2")
    expect classify(after_closures(["cancels A1; {body}"])).stderr
      == "notices: A3 mentions A2, which was not cancelled\n"
    expect classify(after_closures(["cancels A1; A22 XA2 ÉA2 A2é A2/27 A2- -A2"])).exit_code == 0
  })
}

test "doubts come after lacking references, once each and in order, whatever --at is"
    with scenarios {
  day = """
    B1 XALD {window} cancels A2
    A2 XALD {window} RWY CLSD
    A10 XALD {window} TWY CLSD
    Z1 XALD {window} cancels nothing in A2, a10 or a2
    C1 XALD {window} cancels C1; see B1 and D1
    D1 XALD {window} crane

    """
  with_tool(() => {
    outcome = run_command(each("-p phrases", "-p phrases --at 2027-01-08T00:00Z"), input: day)
    expect outcome.exit_code == 1
    expect outcome.stderr.lines() == [
      "notices: B1 can't cancel A2, which was issued after it",
      "notices: C1 can't cancel C1, which is its own reference",
      "notices: Z1 has a cancellation phrase with no reference after it",
      "notices: Z1 mentions A10, which was not cancelled",
      "notices: Z1 mentions A2, which was not cancelled",
      "notices: C1 mentions B1, which was not cancelled",
    ]
  })
}

test "a cancellation holds outside its own window" with scenarios {
  day = "A1 XALD 2027-01-07T00:00Z PERM RWY CLSD\nA2 XALD {window} cancels A1\n"
  stdout = "No active notices.\n"
  stderr = "notices: A2 cancels A1, but isn't valid until 2027-01-07T06:00Z\n"
  with_tool(() => {
    expect run_command("-p phrases --at 2027-01-07T05:00Z", input: day)
      == CommandResult { exit_code: 1, stdout, stderr }
    expect run_command("-p phrases --at 2027-01-07T19:00Z", input: day) == CommandResult { stdout }
  })
}

test "--at warns of a notice that's removed before its cancellation starts" with scenarios {
  day = "A1 XALD 2027-01-07T06:00Z PERM RWY 09 CLSD\nA2 XALD 2027-01-07T18:00Z PERM Cancels A1\n"
  with_tool(() => {
    expect run_command("-p phrases --at 2027-01-07T{each("06:00", "12:00", "17:59")}Z", input: day)
      == CommandResult {
        exit_code: 1,
        stdout: "No active notices.\n",
        stderr: "notices: A2 cancels A1, but isn't valid until 2027-01-07T18:00Z\n",
      }

    expect classify(day).exit_code == 0
  })
}

test "a cancellation isn't early once it starts, or if its target isn't valid" with scenarios {
  day = """
    A1 XALD 2027-01-07T06:00Z PERM Resurfacing,
      RWY09 CLSD 0600-1800 daily
      starting on 2027-01-07
    A2 XALD 2027-01-07T06:00Z PERM crane erected
    A3 XALD 2027-01-07T12:01Z PERM TWY B closed
    A4 XALD 2027-01-07T12:00Z PERM Cancels A2
    A5 XALD 2027-01-07T06:00Z 2027-01-07T11:59Z TWY C closed
    A6 XALD 2027-01-07T18:00Z PERM Cancels A3 and A5

    """
  with_tool(() => {
    outcome = run_command("-p phrases --at 2027-01-07T12:00Z", input: day)
    expect listed(outcome) == ["CLOSURE A1", "ADVISORY A4"] and outcome.exit_code == 0
  })
}

test "a cancellation at another airfield takes effect, and is reported" with scenarios {
  day = """
    A101 XALD {window} RWY 09 CLSD
    A110 XBRK {window} crane erected
    A111 XBRK {window} Cancels A101

    """
  stdout = """
    XBRK
      HAZARD    A110  {shown}  crane erected
      ADVISORY  A111  {shown}  Cancels A101

    """
  stderr = "notices: A111 at XBRK cancels A101 at XALD\n"
  with_tool(() => {
    expect run_command(each("-p phrases", "-p phrases --at 2027-01-07T12:00Z"), input: day)
      == CommandResult { exit_code: 1, stdout, stderr }
  })
}

test "only the part of a list that's at another airfield is reported" with scenarios {
  body = "Works complete, A1, a2 and B1 are cancelled."
  day = after_closures([]) + "B1 XBRK {window} crane erected 300 ft\nA3 XALD {window} {body}\n"
  with_tool(() => {
    expect classify(day) == CommandResult {
      exit_code: 1,
      stdout: "XALD\n  ADVISORY  A3  {shown}  {body}\n",
      stderr: "notices: A3 at XALD cancels B1 at XBRK\n",
    }
  })
}

test "early cancellations and then those from elsewhere come last, once for each pair"
    with scenarios {
  day = """
    A2 XALD {window} RWY CLSD
    A10 xald {window} TWY CLSD
    A3 XALD {window} crane
    Z1 XBRK 2027-01-07T13:00Z PERM cancels A2, A10, a2; cancels A10, A9, C1, Z1; see A3
    C1 XALD 2027-01-07T14:00Z PERM cancels Z1, A2

    """
  with_tool(() => {
    expect run_command("-p phrases --at 2027-01-07T12:00Z", input: day).stderr.lines() == [
      "notices: Z1 can't cancel A9, which is unknown",
      "notices: Z1 can't cancel C1, which was issued after it",
      "notices: Z1 can't cancel Z1, which is its own reference",
      "notices: Z1 mentions A3, which was not cancelled",
      "notices: Z1 cancels A10, but isn't valid until 2027-01-07T13:00Z",
      "notices: Z1 cancels A2, but isn't valid until 2027-01-07T13:00Z",
      "notices: C1 cancels A2, but isn't valid until 2027-01-07T14:00Z",
      "notices: Z1 at XBRK cancels A10 at XALD",
      "notices: Z1 at XBRK cancels A2 at XALD",
      "notices: C1 at XALD cancels Z1 at XBRK",
    ]
  })
}
