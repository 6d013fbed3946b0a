// These tests run the real main on a simulated machine.
import random
import server/scenarios { CommandResult, run_command, start_command, write_file }
import ./reader

fn with_tool(scene: fn()) {
  scenarios.run(main, autostart: false, files: [("yard", "bing 2\nrainier 5\nlapins 9\n")], scene)
}

fn printed(exit_code: u8, lines: Str) -> CommandResult {
  CommandResult { exit_code, stdout: "{lines}\n" }
}

test "plan prints the rotation and its spare slots" with scenarios {
  with_tool(() => {
    expect run_command("plan yard") == printed(0, """
      slot 0: 3 tasks admitted, by rounding gaps down to 2, 4, 8, ...
        rotation from slot 0: 1 of every 8 slots spare
        order: lapins bing rainier bing - bing rainier bing
        task     gap  every  from slots
        bing       2      2  1
        rainier    5      4  2
        lapins     9      8  0
        -                 8  4
      """)
  })
}

test "an awkward set is searched" with scenarios {
  with_tool(() => {
    expect run_command("plan", input: "a 3\nb 4\nc 5\nd 8\n") == printed(0, """
      slot 0: 4 tasks admitted, by search
        rotation from slot 0: 0 of every 8 slots spare
        order: a b c a d b a c
        task  gap  every  from slots
        a       3      8  0 3 6
        b       4      8  1 5
        c       5      8  2 7
        d       8      8  4
      """)
  })
}

test "a long rotation is given by its table alone" with scenarios {
  with_tool(() => {
    expect run_command("plan -", input: "a 1000000\nb 2000001\n") == printed(0, """
      slot 0: 2 tasks admitted, by rounding gaps down to 1000000, 2000000, 4000000, ...
        rotation from slot 0: 1999997 of every 2000000 slots spare
        task      gap    every  from slots
        a     1000000  1000000  1
        b     2000001  2000000  0
        -              1000000  2-999999
        -              2000000  1000000
      """)
  })
}

test "each refusal has its reason and its exit code" with scenarios {
  with_tool(() => {
    expect run_command("plan", input: "a 2\nb 3\nc 5\n") == printed(
      1,
      "slot 0: 3 tasks refused, impossible: the set needs more than all the slots (about 103.3%)",
    )
    expect run_command("plan", input: "a 2\nb 3\nc 100\nd 200\n")
      == printed(1, "slot 0: 4 tasks refused, impossible: no rotation can serve gaps of 2, 3, 100")
    expect run_command("plan --effort 10", input: "a 3\nb 4\nc 5\nd 8\n") == printed(
      3,
      "slot 0: 4 tasks refused, undecided: rounding found no plan, and the search ran out of effort",
    )
  })
}

test "bad input exits with 2, and prints no plan" with scenarios {
  with_tool(() => {
    expect run_command("plan", input: "a 2\na 3\n")
      == CommandResult { exit_code: 2, stderr: "pinwheel: line 2: this name is already listed\n" }
    expect run_command("plan x")
      == CommandResult { exit_code: 2, stderr: "pinwheel: \"x\": no such file or folder\n" }
    expect run_command("plan yard --effort=-1").exit_code == 2
    expect run_command("--help").stdout.contains("usage")
  })
}

test "run prints the visit in each slot" with scenarios {
  with_tool(() => {
    expect run_command("run yard --slots 10") == printed(
      0,
      "0 lapins\n1 bing\n2 rainier\n3 bing\n4 -\n5 bing\n6 rainier\n7 bing\n8 lapins\n9 bing",
    )
    expect run_command("run yard --slots 0") == CommandResult {}
    expect run_command("run --slots 2", input: "") == printed(0, "0 -\n1 -")
  })
}

test "run dispatches nothing for a set that's refused" with scenarios {
  with_tool(() => {
    stderr =
      "slot 0: 2 tasks refused, impossible: the set needs more than all the slots (about 150.0%)\n"
    expect run_command("run --slots 5", input: "a 1\nb 2") == CommandResult { exit_code: 1, stderr }
  })
}

test "a reader that goes away ends the tool with 141" with scenarios {
  with_tool(() => {
    process = start_command("run yard --slots 1000000000000")
    process.close_output()
    expect process.wait_for_exit(1m) == 141
  })
}

const sample_yard: [u8] = embed "../yard.txt"

test "plan reports each arrival and departure" with scenarios {
  with_tool(() => {
    write_file("sample", sample_yard)
    expect run_command("plan sample") == printed(1, """
        slot 0: 3 tasks admitted, by rounding gaps down to 3, 6, 12, ...
          rotation from slot 0: 1 of every 6 slots spare
          order: lapins bing rainier - bing rainier
          task     gap  every  from slots
          bing       3      3  1
          rainier    4      3  2
          lapins     9      6  0
          -                 6  3
        slot 5: skeena (gap 12) admitted, in spare slots: every 12 from slot 9
        slot 6: chelan (gap 3) refused, impossible: the set needs more than all the slots (about 111.1%)
        slot 10: skeena left, which makes 1 of every 6 slots spare
        slot 11: santina (gap 5) admitted, by search
          lead-in from slot 11: lapins rainier
          rotation from slot 13: 0 of every 8 slots spare
          order: bing santina rainier bing santina bing rainier lapins
          task     gap  every  from slots
          bing       3      8  13 16 18
          rainier    4      8  15 19
          lapins     9      8  20
          santina    5      8  14 17
        slot 30: bing left, which makes 3 of every 8 slots spare
        in the end: 3 tasks
          rotation from slot 30: 3 of every 8 slots spare
          order: santina rainier - santina - rainier lapins -
          task     gap  every  from slots
          rainier    4      8  31 35
          lapins     9      8  36
          santina    5      8  30 33
          -                 8  32 34 37
        """)
  })
}

test "a name can't arrive twice, and can come back after a refusal or a departure" with scenarios {
  with_tool(() => {
    input = "a 1\nat 1 arrive a 2\nat 2 arrive b 2\nat 3 leave b\nat 4 leave a\nat 4 arrive b 2"
    expect run_command("plan", input: input).stdout.lines()[5..10] == [
      "slot 1: a (gap 2) refused, since it's already in the yard",
      "slot 2: b (gap 2) refused, impossible: the set needs more than all the slots (about 150.0%)",
      "slot 3: b wasn't in the yard, so nothing changes",
      "slot 4: a left, which makes 1 of every 1 slots spare",
      "slot 4: b (gap 2) admitted, in spare slots: every 2 from slot 4",
    ]

    result = run_command("run --slots 6", input: input)
    expect result.stdout == "0 a\n1 a\n2 a\n3 a\n4 b\n5 -\n"
    expect result.exit_code == 1 and result.stderr.lines().size == 2
  })
}

test "a definite refusal decides the exit code, and run ignores events after its last slot"
    with scenarios {
  with_tool(() => {
    input = "a 2\nb 3\nat 5 arrive c 9\nat 6 arrive c 2\nat 7 arrive c 9"
    codes = [5, 6, 7, 8].map(
      slots => run_command("run --effort 0 --slots {slots}", input: input).exit_code
    )
    expect codes == [0, 3, 1, 1]
  })
}

test "the largest gaps and slots are planned without counting up to them" with scenarios {
  with_tool(() => {
    last = task.max_number
    input = "a {last}\nb 3\nat {last} arrive c {last}\nat {last} arrive d 2\nat {last} leave b"
    result = run_command("plan --effort 1000", input: input)
    expect result.stderr == "" and result.stdout.contains("in the end: 2 tasks")
  })
}

// Returns a yard's description, and its last slot.
fn random_yard(seed: u64) -> (Text, Int) {
  var rng = random.new(seed), text = "", slot = 0
  for id in 0..8 {
    text.add(
      if id < 3 { "c{id} {4 + rng.below(12)}\n" } else { "at 0 arrive c{id} {2 + rng.below(20)}\n" }
    )
  }

  for _ in 0..20 {
    slot += rng.below(4)
    text.add(
      "at {slot} leave c{rng.below(8)}\nat {slot} arrive c{rng.below(8)} {2 + rng.below(20)}\n"
    )
  }

  (text, slot)
}

test "run does what plan printed, and that visits everyone in every window" (seed: u64)
    with scenarios {
  (input, last_slot) = random_yard(seed)
  end = last_slot + 150
  with_tool(() => {
    plan = run_command("plan --effort 20000", input: input)
    run = run_command("run --effort 20000 --slots {end}", input: input)
    expected = reader.follow(plan.stdout, end)
    expect run.stdout == List.filled_by(end, slot => "{slot} {expected.visits[slot]}\n").join("")
    expect run.exit_code == plan.exit_code
    expect run.stderr.lines() == plan.stdout.lines().filter(line => line.contains("refused"))

    expect expected.stays.size >= 3
    for stay in expected.stays {
      for from in stay.from..=stay.until - stay.gap {
        expect expected.visits[from..from + stay.gap].has(stay.name)
      }
    }
  })
}

test "damaged input is planned or refused, and never crashes" (position: u16, byte: u8?)
    with scenarios {
  var input = copy sample_yard
  index = Int(position) % input.size
  if byte is some(new) { input[index] = new } else { input.truncate(index) }
  with_tool(() => {
    write_file("damaged", input)
    result = run_command("plan damaged --effort 20000")
    expect result.exit_code <= 3 and (result.exit_code == 2) == result.stdout.is_empty()
  })
}

test "one long name doesn't pad every row of the table" with scenarios {
  input = "{"x".repeat(2000)} 5000\n" + List.filled_by(500, id => "c{id} 5000\n").join("")
  with_tool(() => {
    result = run_command("plan", input: input)
    expect result.exit_code == 0 and result.stdout.size < 10 * input.size
  })
}

test "a name's length only adds to the lines that have it" (seed: u64, length: u8) with scenarios {
  input = random_yard(seed).0
  name = "c0" + "x".repeat(Int(length))
  with_tool(() => {
    short = run_command("plan --effort 2000", input: input).stdout.lines()
    long = run_command("plan --effort 2000", input: input.replace("c0", name)).stdout.lines()
    expect long.size == short.size
    for at, line in long {
      renamed = line.replace(name, "c0")
      expect renamed.words().list() == short[at].words().list()
      expect renamed.size <= short[at].size + 40
    }
  })
}
