// Changes of gap.
import server/scenarios { CommandResult, run_command }
import ../main { dispatched, printed, with_tool }
import ../task

// Where the container is placed

test "a container keeps the slots that serve its new gap, shorter or longer" with scenarios {
  with_tool(() => {
    input = "a 2\nb 7\nat 1 gap b 4\nat 3 gap b 9\n"
    expect run_command("plan", input: input) == printed(0, """
      slot 0: 2 tasks admitted, by rounding gaps down to 2, 4, 8, ...
        rotation from slot 0: 1 of every 4 slots spare
        order: b a - a
        task  gap  every  from slots
        a       2      2  1
        b       7      4  0
        -              4  2
      slot 1: b (gap 4) changed, in the same slots
      slot 3: b (gap 9) changed, in the same slots
      in the end: 2 tasks
        rotation from slot 3: 1 of every 4 slots spare
        order: a b a -
        task  gap  every  from slots
        a       2      2  3
        b       9      4  4
        -              4  6
      """)
  })
}

test "a container whose slots won't do for its new gap takes spare ones" with scenarios {
  with_tool(() => {
    input = "a 4\nb 8\nat 1 gap b 4\n"
    expect run_command("plan", input: input) == printed(0, """
      slot 0: 2 tasks admitted, by rounding gaps down to 4, 8, 16, ...
        rotation from slot 0: 5 of every 8 slots spare
        order: b a - - - a - -
        task  gap  every  from slots
        a       4      4  1
        b       8      8  0
        -              4  2-3
        -              8  4
      slot 1: b (gap 4) changed, in spare slots: every 4 from slot 4
      in the end: 2 tasks
        rotation from slot 1: 2 of every 4 slots spare
        order: a - - b
        task  gap  every  from slots
        a       4      4  1
        b       4      4  4
        -              4  2-3
      """)
  })
}

test "a changed gap that no spare slots suit is planned with the rest, last in the table"
    with scenarios {
  with_tool(() => {
    input = "a 6\nb 5\nat 0 gap a 2\n"
    expect run_command("plan", input: input) == printed(0, """
      slot 0: 2 tasks admitted, by rounding gaps down to 5, 10, 20, ...
        rotation from slot 0: 3 of every 5 slots spare
        order: a b - - -
        task  gap  every  from slots
        a       6      5  0
        b       5      5  1
        -              5  2-4
      slot 0: a (gap 2) changed, by rounding gaps down to 2, 4, 8, ...
        rotation from slot 0: 1 of every 4 slots spare
        order: b a - a
        task  gap  every  from slots
        b       5      4  0
        a       2      2  1
        -              4  2
      """)
  })
}

test "a longer gap makes room for a later arrival" with scenarios {
  with_tool(() => {
    input = "a 2\nb 2\nat 0 gap b 4\nat 0 arrive c 4\n"
    expect run_command("plan", input: input) == printed(0, """
      slot 0: 2 tasks admitted, by rounding gaps down to 2, 4, 8, ...
        rotation from slot 0: 0 of every 2 slots spare
        order: a b
        task  gap  every  from slots
        a       2      2  0
        b       2      2  1
      slot 0: b (gap 4) changed, in the same slots
      slot 0: c (gap 4) admitted, by rounding gaps down to 2, 4, 8, ...
        rotation from slot 0: 0 of every 4 slots spare
        order: b a c a
        task  gap  every  from slots
        a       2      2  1
        b       4      4  0
        c       4      4  2
      """)
  })
}

test "a gap is changed at the largest gaps and slots without counting up to them" with scenarios {
  with_tool(() => {
    last = task.max_number
    input =
      "a {last}\nb {last}\nat {last} gap a {last - 1}\nat {last} gap b 2\nat {last} gap b {last}"
    result = run_command("plan", input: input)
    expect result.exit_code == 0 and result.stdout.count("changed") == 3
  })
}

test "a visit far into a long rotation takes no more memory than one at its start" with scenarios {
  with_tool(() => {
    input = """
      a 100000000000000000
      b 200000000000000000
      at 0 arrive c 400000000000000000
      at 350000000000000000 gap b 100000000000000000
      """

    expect run_command("plan", input: input) == printed(0, """
      slot 0: 2 tasks admitted, by rounding gaps down to 100000000000000000, 200000000000000000, 400000000000000000, ...
        rotation from slot 0: 199999999999999997 of every 200000000000000000 slots spare
        task                 gap               every  from slots
        a     100000000000000000  100000000000000000  1
        b     200000000000000000  200000000000000000  0
        -                         100000000000000000  2-99999999999999999
        -                         200000000000000000  100000000000000000
      slot 0: c (gap 400000000000000000) admitted, in spare slots: every 400000000000000000 from slot 100000000000000000
      slot 350000000000000000: b (gap 100000000000000000) changed, in spare slots: every 100000000000000000 from slot 350000000000000000
      in the end: 3 tasks
        rotation from slot 350000000000000000: 399999999999999991 of every 400000000000000000 slots spare
        task                 gap               every  from slots
        a     100000000000000000  100000000000000000  400000000000000001
        c     400000000000000000  400000000000000000  500000000000000000
        b     100000000000000000  100000000000000000  350000000000000000
        -                         100000000000000000  350000000000000001-399999999999999999 400000000000000002-449999999999999999
        -                         200000000000000000  400000000000000000
        -                         400000000000000000  700000000000000000
      """)
  })
}

// Changes that are refused or ignored

test "a changed gap has to span the breaks" with scenarios {
  with_tool(() => {
    input = "a 8\nat 0 break 3 5\nat 1 gap a 3\n"
    expect run_command("plan", input: input) == printed(1, """
      slot 0: 1 task admitted, by rounding gaps down to 8, 16, 32, ...
        rotation from slot 0: 7 of every 8 slots spare
        order: a - - - - - - -
        task  gap  every  from slots
        a       8      8  0
        -              8  1-7
      slot 0: break 3-5 granted, in spare slots
      slot 1: a (gap 3) refused, impossible: a gap of 3 can't span the break in slots 3-5
      in the end: 1 task
        lead-in from slot 0: a - - #break #break #break
        rotation from slot 6: 7 of every 8 slots spare
        order: - - a - - - - -
        task  gap  every  from slots
        a       8      8  8
        -              8  6-7 9-13
      """)
  })
}

test "a change of gap for a container that has left changes nothing" with scenarios {
  with_tool(() => {
    input = "a 2\nb 4\nat 1 leave b\nat 3 gap b 2\n"
    expect run_command("plan", input: input) == printed(0, """
      slot 0: 2 tasks admitted, by rounding gaps down to 2, 4, 8, ...
        rotation from slot 0: 1 of every 4 slots spare
        order: b a - a
        task  gap  every  from slots
        a       2      2  1
        b       4      4  0
        -              4  2
      slot 1: b left, which makes 1 of every 2 slots spare
      slot 3: b wasn't in the yard, so nothing changes
      in the end: 1 task
        rotation from slot 1: 1 of every 2 slots spare
        order: a -
        task  gap  every  from slots
        a       2      2  1
        -              2  2
      """)
  })
}

test "a refused change of gap counts as a refused arrival does, and the container stays"
    with scenarios {
  with_tool(() => {
    stderr = "slot 3: c (gap 2) refused, impossible: the set needs more than all the slots (about 125.0%)\n"
    expect run_command("run --slots 8", input: "a 2\nb 4\nc 4\nat 3 gap c 2\n")
      == CommandResult { ..dispatched("b a c a b a c a"), exit_code: 1, stderr }

    input = "a 2\nb 4\nc 8\nat 3 gap b 3\nat 4 arrive d 1\nat 5 gap d 9\n"
    expect run_command("run --effort 0 --slots 4", input: input).exit_code == 3
    expect run_command("plan --effort 0", input: input).stdout.lines().last_items(3) == [
      "slot 3: b (gap 3) refused, undecided: rounding found no plan, and the search ran out of effort",
      "slot 4: d (gap 1) refused, impossible: the set needs more than all the slots (about 187.5%)",
      "slot 5: d wasn't in the yard, so nothing changes",
    ]
  })
}

test "an undecided change of gap decides the exit code of a run that ends before a refusal"
    with scenarios {
  with_tool(() => {
    input = "a 2\nb 4\nc 8\nat 3 gap b 3\nat 6 arrive d 1\n"
    stderr = "slot 3: b (gap 3) refused, undecided: rounding found no plan, and the search ran out of effort\n"
    expect run_command("run --slots 6 --effort 0", input: input)
      == CommandResult { ..dispatched("c a b a - a"), exit_code: 3, stderr }
  })
}

// The visit that's due

test "changing a gap doesn't start the container's wait afresh" with scenarios {
  with_tool(() => {
    expect run_command("run --slots 14", input: "a 8\nb 8\nat 8 gap a 5\n")
      == dispatched("a b - - - - - - a b - - a -")
  })
}

test "a gap that's corrected in the same slot makes no room for a break" with scenarios {
  with_tool(() => {
    input = "a 8\nat 7 gap a 80\nat 7 gap a 8\nat 7 break 7 13\n"
    expect run_command("plan", input: input) == printed(1, """
      slot 0: 1 task admitted, by rounding gaps down to 8, 16, 32, ...
        rotation from slot 0: 7 of every 8 slots spare
        order: a - - - - - - -
        task  gap  every  from slots
        a       8      8  0
        -              8  1-7
      slot 7: a (gap 80) changed, in the same slots
      slot 7: a (gap 8) changed, in the same slots
      slot 7: break 7-13 refused, impossible: starting from this slot, every order of visits leaves a task waiting too long
      in the end: 1 task
        rotation from slot 7: 7 of every 8 slots spare
        order: - a - - - - - -
        task  gap  every  from slots
        a       8      8  8
        -              8  7 9-14
      """)

    stderr = "slot 7: break 7-10 refused, impossible: starting from this slot, every order of visits leaves a task waiting too long\n"
    input_of_10 = "a 8\nat 7 gap a 80\nat 7 gap a 10\nat 7 break 7 10\n"
    expect run_command("run --slots 12", input: input_of_10)
      == CommandResult { ..dispatched("a - - - - - - - a - - -"), exit_code: 1, stderr }
  })
}

test "a gap can't be corrected once a break has taken the visit that was due" with scenarios {
  with_tool(() => {
    input = "a 8\nat 7 gap a 80\nat 7 break 7 13\nat 7 gap a 8\n"
    expect run_command("plan", input: input) == printed(1, """
      slot 0: 1 task admitted, by rounding gaps down to 8, 16, 32, ...
        rotation from slot 0: 7 of every 8 slots spare
        order: a - - - - - - -
        task  gap  every  from slots
        a       8      8  0
        -              8  1-7
      slot 7: a (gap 80) changed, in the same slots
      slot 7: break 7-13 granted, in a new plan
        lead-in from slot 7: #break #break #break #break #break #break #break
        rotation from slot 14: 79 of every 80 slots spare
        order: a{" -".repeat(79)}
        task  gap  every  from slots
        a      80     80  14
        -             80  15-93
      slot 7: a (gap 8) refused, impossible: starting from this slot, every order of visits leaves a task waiting too long
      """)
  })
}

test "a gap that lasts into a later slot does put off the visit that was due" with scenarios {
  with_tool(() => {
    input = "a 8\nat 6 gap a 80\nat 7 gap a 8\nat 7 break 7 13\n"
    expect run_command("run --slots 16", input: input)
      == dispatched("a - - - - - - {"#break ".repeat(7)}a -")
  })
}

test "after several changes of gap in one slot, the visit is due as after the last alone"
    with scenarios {
  with_tool(() => {
    input = "a 12\nat 4 gap a 2\nat 4 gap a 24\nat 4 gap a 4\nat 4 break 4 6\n"
    expect run_command("run --slots 8", input: input)
      == dispatched("a - - - #break #break #break a")
  })
}
