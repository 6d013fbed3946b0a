// These tests run the real main on a simulated machine. They cover the two commands, their input
// and their exit codes. Those in end_to_end/ use the same helpers for each kind of change.
import server/scenarios { CommandResult, run_command, start_command, write_file }

const sample_yard: [u8] = embed "../yard.txt"
const readme: [u8] = embed "../README.md"

pub fn with_tool(scene: fn()) {
  scenarios.run(main, autostart: false, files: [("yard", "bing 2\nrainier 5\nlapins 9\n")], scene)
}

pub fn printed(exit_code: u8, lines: Str) -> CommandResult {
  CommandResult { exit_code, stdout: "{lines}\n" }
}

// What `run` prints for these visits, from slot 0 on.
pub fn dispatched(visits: Str) -> CommandResult {
  names = visits.words().list()
  printed(0, List.filled_by(names.size, slot => "{slot} {names[slot]}").join("\n"))
}

fn indented(text: Str) -> Text { text.lines().map(line => "    {line}\n").join("") }

// What plan prints

test "plan prints the rotation and its spare slots" with scenarios {
  with_tool(() => {
    expect run_command("plan yard") == printed(0, """
      slot 0: 3 tasks admitted, by rounding gaps down to 2, 4, 8, ...
        rotation from slot 0: 1 of every 8 slots spare
        order: lapins bing rainier bing - bing rainier bing
        task     gap  every  from slots
        bing       2      2  1
        rainier    5      4  2
        lapins     9      8  0
        -                 8  4
      """)
  })
}

test "an awkward set is searched" with scenarios {
  with_tool(() => {
    expect run_command("plan", input: "a 3\nb 4\nc 5\nd 8\n") == printed(0, """
      slot 0: 4 tasks admitted, by search
        rotation from slot 0: 0 of every 8 slots spare
        order: a b c a d b a c
        task  gap  every  from slots
        a       3      8  0 3 6
        b       4      8  1 5
        c       5      8  2 7
        d       8      8  4
      """)
  })
}

test "a long rotation is given by its table alone" with scenarios {
  with_tool(() => {
    expect run_command("plan -", input: "a 1000000\nb 2000001\n") == printed(0, """
      slot 0: 2 tasks admitted, by rounding gaps down to 1000000, 2000000, 4000000, ...
        rotation from slot 0: 1999997 of every 2000000 slots spare
        task      gap    every  from slots
        a     1000000  1000000  1
        b     2000001  2000000  0
        -              1000000  2-999999
        -              2000000  1000000
      """)
  })
}

test "plan reports each arrival and departure" with scenarios {
  with_tool(() => {
    write_file("sample", sample_yard)
    expect run_command("plan sample") == printed(1, """
        slot 0: 3 tasks admitted, by rounding gaps down to 3, 6, 12, ...
          rotation from slot 0: 1 of every 6 slots spare
          order: lapins bing rainier - bing rainier
          task     gap  every  from slots
          bing       3      3  1
          rainier    4      3  2
          lapins     9      6  0
          -                 6  3
        slot 5: skeena (gap 12) admitted, in spare slots: every 12 from slot 9
        slot 6: chelan (gap 3) refused, impossible: the set needs more than all the slots (about 111.1%)
        slot 10: skeena left, which makes 1 of every 6 slots spare
        slot 11: santina (gap 5) admitted, by search
          lead-in from slot 11: lapins rainier
          rotation from slot 13: 0 of every 8 slots spare
          order: bing santina rainier bing santina bing rainier lapins
          task     gap  every  from slots
          bing       3      8  13 16 18
          rainier    4      8  15 19
          lapins     9      8  20
          santina    5      8  14 17
        slot 30: bing left, which makes 3 of every 8 slots spare
        in the end: 3 tasks
          rotation from slot 30: 3 of every 8 slots spare
          order: santina rainier - santina - rainier lapins -
          task     gap  every  from slots
          rainier    4      8  31 35
          lapins     9      8  36
          santina    5      8  30 33
          -                 8  32 34 37
        """)
  })
}

test "plan goes on after refusals, in a file with comments and Windows line ends" with scenarios {
  with_tool(() => {
    write_file(
      "day.txt",
      "# Monday\r\na 2  # cherries\r\n\r\nat 1 arrive a 4\r\nat 2 arrive b 1\r\nat 3 arrive b 2\r\n",
    )
    expect run_command("plan day.txt") == printed(1, """
      slot 0: 1 task admitted, by rounding gaps down to 2, 4, 8, ...
        rotation from slot 0: 1 of every 2 slots spare
        order: a -
        task  gap  every  from slots
        a       2      2  0
        -              2  1
      slot 1: a (gap 4) refused, since it's already in the yard
      slot 2: b (gap 1) refused, impossible: the set needs more than all the slots (about 150.0%)
      slot 3: b (gap 2) admitted, in spare slots: every 2 from slot 3
      in the end: 2 tasks
        rotation from slot 3: 0 of every 2 slots spare
        order: b a
        task  gap  every  from slots
        a       2      2  4
        b       2      2  3
      """)
  })
}

test "a name that's wider than the table's column is printed whole, and sticks out" with scenarios {
  with_tool(() => {
    name = "x".repeat(43)
    expect run_command("plan", input: "{name} 2\nb 2\n") == printed(0, """
      slot 0: 2 tasks admitted, by rounding gaps down to 2, 4, 8, ...
        rotation from slot 0: 0 of every 2 slots spare
        order: {name} b
        task                                      gap  every  from slots
        {name}    2      2  0
        b                                           2      2  1
      """)
  })
}

test "one long name doesn't pad every row of the table" with scenarios {
  input = "{"x".repeat(2000)} 5000\n" + List.filled_by(500, id => "c{id} 5000\n").join("")
  with_tool(() => {
    result = run_command("plan", input: input)
    expect result.exit_code == 0 and result.stdout.size < 10 * input.size
  })
}

test "the example in README.md runs as shown" with scenarios {
  with_tool(() => {
    input = "bing 3\nrainier 6\n"
      + "at 2 arrive lapins 6\nat 4 break 8 8\nat 9 gap rainier 3\nat 10 arrive skeena 2\n"
    (plan, run) = (run_command("plan", input: input), run_command("run --slots 10", input: input))
    expect plan.exit_code == 1 and run.exit_code == 0
    expect readme.contains(indented(input))
    expect readme.contains("monday.txt\n{indented(plan.stdout)}\n")
    expect readme.contains("--slots 10\n{indented(run.stdout)}\n")
  })
}

// What run prints

test "run prints the visit in each slot" with scenarios {
  with_tool(() => {
    expect run_command("run yard --slots 10") == printed(
      0,
      "0 lapins\n1 bing\n2 rainier\n3 bing\n4 -\n5 bing\n6 rainier\n7 bing\n8 lapins\n9 bing",
    )
    expect run_command("run yard --slots 0") == CommandResult {}
    expect run_command("run --slots 2", input: "") == printed(0, "0 -\n1 -")
  })
}

test "run dispatches nothing for a set that's refused" with scenarios {
  with_tool(() => {
    stderr =
      "slot 0: 2 tasks refused, impossible: the set needs more than all the slots (about 150.0%)\n"
    expect run_command("run --slots 5", input: "a 1\nb 2") == CommandResult { exit_code: 1, stderr }
  })
}

test "a departure in slot 0 doesn't save starting tasks that are refused" with scenarios {
  with_tool(() => {
    stderr = "slot 0: 3 tasks refused, impossible: no rotation can serve gaps of 2, 3, 100\n"
    expect run_command("run --slots 5", input: "a 2\nb 3\nc 100\nat 0 leave a\n")
      == CommandResult { exit_code: 1, stderr }
  })
}

test "a reader that goes away ends the tool with 141" with scenarios {
  with_tool(() => {
    process = start_command("run yard --slots 1000000000000")
    process.close_output()
    expect process.wait_for_exit(1m) == 141
  })
}

// Refusals and exit codes

test "each refusal has its reason and its exit code" with scenarios {
  with_tool(() => {
    expect run_command("plan", input: "a 2\nb 3\nc 5\n") == printed(
      1,
      "slot 0: 3 tasks refused, impossible: the set needs more than all the slots (about 103.3%)",
    )
    expect run_command("plan", input: "a 2\nb 3\nc 100\nd 200\n")
      == printed(1, "slot 0: 4 tasks refused, impossible: no rotation can serve gaps of 2, 3, 100")
    expect run_command("plan --effort 10", input: "a 3\nb 4\nc 5\nd 8\n") == printed(
      3,
      "slot 0: 4 tasks refused, undecided: rounding found no plan, and the search ran out of effort",
    )
  })
}

test "a set is impossible however slightly it needs more than all the slots" with scenarios {
  with_tool(() => {
    input = "a 2\nb 3\nc 7\nd 43\ne 1807\nf 3263443\ng 10650056950805\n"
    expect run_command("plan", input: input) == printed(
      1,
      "slot 0: 7 tasks refused, impossible: the set needs more than all the slots (about 100.0%)",
    )
  })
}

test "a definite refusal decides the exit code, and run ignores events after its last slot"
    with scenarios {
  with_tool(() => {
    input = "a 2\nb 3\nat 5 arrive c 9\nat 6 arrive c 2\nat 7 arrive c 9"
    codes = [5, 6, 7, 8].map(
      slots => run_command("run --effort 0 --slots {slots}", input: input).exit_code
    )
    expect codes == [0, 3, 1, 1]
  })
}

// Mistakes in the input

test "bad input exits with 2, and prints no plan" with scenarios {
  with_tool(() => {
    expect run_command("plan", input: "a 2\na 3\n")
      == CommandResult { exit_code: 2, stderr: "pinwheel: line 2: this name is already listed\n" }
    expect run_command("plan x")
      == CommandResult { exit_code: 2, stderr: "pinwheel: \"x\": no such file or folder\n" }
    expect run_command("plan yard --effort=-1").exit_code == 2
    expect run_command("--help").stdout.contains("usage")
  })
}

test "the error for a line of no known form lists every form" with scenarios {
  with_tool(() => {
    stderr =
      "pinwheel: line 2: expected NAME GAP, or at SLOT arrive NAME GAP, or at SLOT leave NAME, "
        + "or at SLOT gap NAME GAP, or at SLOT break FIRST LAST, or at SLOT cancel FIRST LAST\n"
    expect run_command("plan", input: "a 4\nat 1 pause a\n")
      == CommandResult { exit_code: 2, stderr }
  })
}

test "a byte-order mark where two files were joined isn't part of a name" with scenarios {
  with_tool(() => {
    input = "a 4\n\u{feff}b 4\n\u{feff}# the second file\n\u{feff}at 1 leave a\n"
    expect run_command("run --slots 6", input: input) == dispatched("a b - - - b")
    expect run_command("plan", input: "a 4\n\u{feff}a 4\nat 1 leave a\n")
      == CommandResult { exit_code: 2, stderr: "pinwheel: line 2: this name is already listed\n" }
  })
}

test "a name with an invisible character is an input error" with scenarios {
  with_tool(() => {
    stderr = "pinwheel: line 2: a name can't have an invisible character or a no-break space\n"
    expect run_command("plan", input: "a 4\na\u{200b} 4\nat 1 leave a\n")
      == CommandResult { exit_code: 2, stderr }
  })
}

test "damaged input is planned or refused, and never crashes" (position: u16, byte: u8?)
    with scenarios {
  var input = copy sample_yard
  index = Int(position) % input.size
  if byte is some(new) { input[index] = new } else { input.truncate(index) }
  with_tool(() => {
    write_file("damaged", input)
    result = run_command("plan damaged --effort 20000")
    expect result.exit_code <= 3 and (result.exit_code == 2) == result.stdout.is_empty()
  })
}
