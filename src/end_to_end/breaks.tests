// Breaks, and the arrivals that come while one is ahead.
import server/scenarios { run_command }
import ../main { dispatched, printed, with_tool }
import ../task

// Booking and cancelling

test "a break in spare slots moves nobody, and lengthens the lead-in to its end" with scenarios {
  with_tool(() => {
    input = "a 4\nb 4\nat 1 break 6 7\n"
    expect run_command("plan", input: input) == printed(0, """
      slot 0: 2 tasks admitted, by rounding gaps down to 4, 8, 16, ...
        rotation from slot 0: 2 of every 4 slots spare
        order: a b - -
        task  gap  every  from slots
        a       4      4  0
        b       4      4  1
        -              4  2-3
      slot 1: break 6-7 granted, in spare slots
      in the end: 2 tasks
        lead-in from slot 1: b - - a b #break #break
        rotation from slot 8: 2 of every 4 slots spare
        order: a b - -
        task  gap  every  from slots
        a       4      4  8
        b       4      4  9
        -              4  10-11
      """)
  })
}

test "run shows a break, and the visits that were moved for it" with scenarios {
  with_tool(() => {
    input = "a 3\nb 3\nat 2 break 3 3\n"
    expect run_command("run --slots 6", input: input)
      == printed(0, "0 a\n1 b\n2 a\n3 #break\n4 b\n5 a")
  })
}

test "a break is refused if it's impossible from this slot, or as long as a gap" with scenarios {
  with_tool(() => {
    input = "a 3\nb 3\nat 3 break 3 3\nat 4 break 10 12\n"
    expect run_command("plan", input: input) == printed(1, """
      slot 0: 2 tasks admitted, by rounding gaps down to 3, 6, 12, ...
        rotation from slot 0: 1 of every 3 slots spare
        order: a b -
        task  gap  every  from slots
        a       3      3  0
        b       3      3  1
        -              3  2
      slot 3: break 3-3 refused, impossible: starting from this slot, every order of visits leaves a task waiting too long
      slot 4: break 10-12 refused, impossible: a gap of 3 can't span the break in slots 10-12
      """)
  })
}

test "breaks that touch or overlap count as one, for a break and for a newcomer" with scenarios {
  with_tool(() => {
    input = "a 4\nat 1 break 5 6\nat 1 break 6 7\nat 1 break 8 8\nat 1 arrive x 3\n"
    expect run_command("plan", input: input) == printed(1, """
      slot 0: 1 task admitted, by rounding gaps down to 4, 8, 16, ...
        rotation from slot 0: 3 of every 4 slots spare
        order: a - - -
        task  gap  every  from slots
        a       4      4  0
        -              4  1-3
      slot 1: break 5-6 granted, in spare slots
      slot 1: break 6-7 granted, in spare slots
      slot 1: break 8-8 refused, impossible: a gap of 4 can't span the break in slots 5-8
      slot 1: x (gap 3) refused, impossible: a gap of 3 can't span the break in slots 5-7
      in the end: 1 task
        lead-in from slot 1: - - - a #break #break #break
        rotation from slot 8: 3 of every 4 slots spare
        order: a - - -
        task  gap  every  from slots
        a       4      4  8
        -              4  9-11
      """)
  })
}

test "a departure leaves a break standing, and cancelling doesn't shorten the lead-in"
    with scenarios {
  with_tool(() => {
    input = "a 4\nb 4\nat 1 break 6 7\nat 2 leave b\nat 3 cancel 7 9\nat 3 cancel 7 9\n"
    expect run_command("plan", input: input) == printed(0, """
      slot 0: 2 tasks admitted, by rounding gaps down to 4, 8, 16, ...
        rotation from slot 0: 2 of every 4 slots spare
        order: a b - -
        task  gap  every  from slots
        a       4      4  0
        b       4      4  1
        -              4  2-3
      slot 1: break 6-7 granted, in spare slots
      slot 2: b left, which makes 3 of every 4 slots spare
      slot 3: break 7-9 cancelled
      slot 3: no break in 7-9, so nothing changes
      in the end: 1 task
        lead-in from slot 3: - a - #break -
        rotation from slot 8: 3 of every 4 slots spare
        order: a - - -
        task  gap  every  from slots
        a       4      4  8
        -              4  9-11
      """)
  })
}

test "a cancellation can split a break in two" with scenarios {
  with_tool(() => {
    expect run_command("run --slots 10", input: "a 8\nat 1 break 2 6\nat 3 cancel 4 4\n")
      == dispatched("a - #break #break - #break #break - a -")
  })
}

test "a break can't end more than 20,000 slots ahead" with scenarios {
  with_tool(() => {
    input = "a 4\nat 5 break 20005 20005\nat 5 break 20005 20006\n"
    result = run_command("plan", input: input)
    expect result.exit_code == 2 and result.stdout == ""
    expect result.stderr.contains("line 3")
  })
}

test "a refused break counts as a refused arrival does, and a cancellation doesn't count"
    with scenarios {
  with_tool(() => {
    input = "a 3\nb 3\nat 1 cancel 1 9\nat 2 break 9 10\nat 3 break 3 5\n"
    results = [2, 3, 4].map(slots => run_command("run --effort 0 --slots {slots}", input: input))
    expect results.map(result => result.exit_code) == [0, 3, 1]
    expect results[2].stderr.lines() == [
      "slot 2: break 9-10 refused, undecided: rounding found no plan, and the search ran out of effort",
      "slot 3: break 3-5 refused, impossible: a gap of 3 can't span the break in slots 3-5",
    ]
  })
}

test "a break that ends in the last slot with a number is granted, in either way" with scenarios {
  with_tool(() => {
    last = task.max_number
    (gap, how) = each((2, "in spare slots"), (3, "in a new plan"))
    result = run_command("plan", input: "a {gap}\nat {last - 5} break {last} {last}\n")
    expect result.exit_code == 0 and result.stdout.contains("{last}-{last} granted, {how}\n")
    expect result.stdout.contains("#break\n  rotation from slot {last + 1}:")
  })
}

// Arriving with a break ahead

test "with a break ahead, a newcomer takes spare slots before any replanning" with scenarios {
  with_tool(() => {
    input = "a 4\nb 4\nat 1 break 6 6\nat 2 arrive x 4\n"
    expect run_command("plan", input: input) == printed(0, """
      slot 0: 2 tasks admitted, by rounding gaps down to 4, 8, 16, ...
        rotation from slot 0: 2 of every 4 slots spare
        order: a b - -
        task  gap  every  from slots
        a       4      4  0
        b       4      4  1
        -              4  2-3
      slot 1: break 6-6 granted, in spare slots
      slot 2: x (gap 4) admitted, in spare slots: once in 3, then every 4 from slot 7
      in the end: 3 tasks
        lead-in from slot 2: - x a b #break
        rotation from slot 7: 1 of every 4 slots spare
        order: x a b -
        task  gap  every  from slots
        a       4      4  8
        b       4      4  9
        x       4      4  7
        -              4  10
      """)
  })
}

test "a newcomer can't have a break's slot" with scenarios {
  with_tool(() => {
    input = "a 2\nat 0 break 3 3\nat 2 arrive x 3\n"
    result = run_command("run --slots 6", input: input)
    expect result.exit_code == 1 and result.stdout == "0 a\n1 -\n2 a\n3 #break\n4 a\n5 -\n"
    expect result.stderr.contains("impossible")
  })
}

test "the spare slots between far-apart visits are listed, and the lowest is taken" with scenarios {
  with_tool(() => {
    input =
      "a 990000\nat 0 break 10 10\nat 0 arrive b 330000\nat 20 arrive d 4000000\nat 20 leave d\n"
    expect run_command("plan", input: input) == printed(0, """
      slot 0: 1 task admitted, by rounding gaps down to 990000, 1980000, 3960000, ...
        rotation from slot 0: 989999 of every 990000 slots spare
        task     gap   every  from slots
        a     990000  990000  0
        -             990000  1-989999
      slot 0: break 10-10 granted, in spare slots
      slot 0: b (gap 330000) admitted, in spare slots: once in 9, then every 990000 from slots 330009 660009 990009
      slot 20: d (gap 4000000) admitted, in spare slots: every 3960000 from slot 990001
      slot 20: d left, which makes 989996 of every 990000 slots spare
      in the end: 2 tasks
        rotation from slot 20: 989996 of every 990000 slots spare
        task     gap   every  from slots
        a     990000  990000  990000
        b     330000  990000  330009 660009 990009
        -             990000  20-330008 330010-660008 660010-989999 990001-990008 990010-990019
      """)
  })
}

// Skipping passes of a short rotation

test "a container isn't checked in every slot because lunch is booked" with scenarios {
  with_tool(() => {
    input = "at 0 break 240 269\nat 5 arrive a 120\n"
    expect run_command("plan", input: input).stdout.lines()[6]
      == "slot 5: a (gap 120) admitted, in spare slots: once in 124 239, then every 64 from slot 270"

    var visits = List<Text>.filled(400, "-")
    visits[240..=269].fill("#break")
    for slot in [124, 239, 270, 334, 398] { visits[slot] = "a" }
    expect run_command("run --slots 400", input: input) == dispatched(visits.join(" "))
  })
}

test "a newcomer skips passes of a short rotation, which grows" with scenarios {
  with_tool(() => {
    input = "at 0 break 10 12\nat 0 arrive a 5\n"
    expect run_command("plan", input: input) == printed(0, """
      slot 0: 0 tasks admitted, by rounding gaps down to 1, 2, 4, ...
        rotation from slot 0: 1 of every 1 slots spare
        order: -
        task  gap  every  from slots
        -              1  0
      slot 0: break 10-12 granted, in spare slots
      slot 0: a (gap 5) admitted, in spare slots: once in 4 9, then every 4 from slot 13
      in the end: 1 task
        lead-in from slot 0: - - - - a - - - - a #break #break #break
        rotation from slot 13: 3 of every 4 slots spare
        order: a - - -
        task  gap  every  from slots
        a       5      4  13
        -              2  14
        -              4  15
      """)
  })
}

test "the slots that a newcomer skips are there for the next" with scenarios {
  with_tool(() => {
    input = "a 2\nat 0 break 5 5\nat 0 arrive b 4\nat 6 arrive c 4\n"
    expect run_command("plan", input: input) == printed(0, """
      slot 0: 1 task admitted, by rounding gaps down to 2, 4, 8, ...
        rotation from slot 0: 1 of every 2 slots spare
        order: a -
        task  gap  every  from slots
        a       2      2  0
        -              2  1
      slot 0: break 5-5 granted, in spare slots
      slot 0: b (gap 4) admitted, in spare slots: once in 3, then every 4 from slot 7
      slot 6: c (gap 4) admitted, in spare slots: every 4 from slot 9
      in the end: 3 tasks
        rotation from slot 6: 0 of every 4 slots spare
        order: a b a c
        task  gap  every  from slots
        a       2      2  6
        b       4      4  7
        c       4      4  9
      """)
  })
}

test "a newcomer skips no pass if its gap is shorter than two passes" with scenarios {
  with_tool(() => {
    input = "a 4\nat 0 break 9 11\nat 0 arrive b 7\n"
    expect run_command("plan", input: input) == printed(0, """
      slot 0: 1 task admitted, by rounding gaps down to 4, 8, 16, ...
        rotation from slot 0: 3 of every 4 slots spare
        order: a - - -
        task  gap  every  from slots
        a       4      4  0
        -              4  1-3
      slot 0: break 9-11 granted, in spare slots
      slot 0: b (gap 7) admitted, in spare slots: once in 6 7, then every 4 from slot 14
      in the end: 2 tasks
        lead-in from slot 0: a - - - a - b b a #break #break #break
        rotation from slot 12: 2 of every 4 slots spare
        order: a - b -
        task  gap  every  from slots
        a       4      4  12
        b       7      4  14
        -              4  13 15
      """)
  })
}

test "a newcomer skips every other pass if its gap is just two passes" with scenarios {
  with_tool(() => {
    input = "a 4\nat 0 break 9 11\nat 0 arrive b 8\n"
    expect run_command("plan", input: input) == printed(0, """
      slot 0: 1 task admitted, by rounding gaps down to 4, 8, 16, ...
        rotation from slot 0: 3 of every 4 slots spare
        order: a - - -
        task  gap  every  from slots
        a       4      4  0
        -              4  1-3
      slot 0: break 9-11 granted, in spare slots
      slot 0: b (gap 8) admitted, in spare slots: once in 7, then every 8 from slot 15
      in the end: 2 tasks
        lead-in from slot 0: a - - - a - - b a #break #break #break
        rotation from slot 12: 5 of every 8 slots spare
        order: a - - b a - - -
        task  gap  every  from slots
        a       4      4  12
        b       8      8  15
        -              4  13-14
        -              8  19
      """)
  })
}

test "a newcomer skips passes in the slots of a container that has left" with scenarios {
  with_tool(() => {
    input = "a 3\nb 3\nat 0 break 14 14\nat 1 leave b\nat 1 arrive c 12\n"
    expect run_command("run --slots 42", input: input) == dispatched(
      "a - - a - - a - - a c - a - #break a c - a - - a - - a - - a c - a - - a - - a - - a c -"
    )
  })
}

test "a newcomer that skips passes keeps its slots after a cancellation, until it leaves"
    with scenarios {
  with_tool(() => {
    input = "a 2\nat 0 break 9 9\nat 0 arrive b 8\nat 1 cancel 9 9\nat 20 leave b\n"
    expect run_command("run --slots 30", input: input)
      == dispatched("a - a - a - a b a - a b a - a - a - a b a - a - a - a - a -")
  })
}
