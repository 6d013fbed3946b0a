// Drawn yards, in which what `plan` prints is compared with another command's output.
import random
import server/scenarios { run_command }
import ../main { with_tool }
import ../reader
import ./arrivals { two_of_five_leave }

// Returns a yard's description, and its last slot.
fn random_yard(seed: u64) -> (Text, Int) {
  var rng = random.new(seed), text = "", slot = 0
  for id in 0..8 {
    text.add(
      if id < 3 { "c{id} {4 + rng.below(12)}\n" } else { "at 0 arrive c{id} {2 + rng.below(20)}\n" }
    )
  }

  for _ in 0..20 {
    slot += rng.below(4)
    text.add(
      "at {slot} leave c{rng.below(8)}\nat {slot} arrive c{rng.below(8)} {2 + rng.below(20)}\n"
    )
  }

  (text, slot)
}

fn expect_run_follows_plan(input: Str, last_slot: Int, effort: Int) {
  end = last_slot + 150
  plan = run_command("plan --effort {effort}", input: input)
  run = run_command("run --effort {effort} --slots {end}", input: input)
  expected = reader.follow(plan.stdout, end)
  expect run.stdout == List.filled_by(end, slot => "{slot} {expected.visits[slot]}\n").join("")
  expect run.exit_code == plan.exit_code
  expect run.stderr.lines() == plan.stdout.lines().filter(line => line.contains("refused"))

  expect expected.stays.size >= 3
  for stay in expected.stays {
    for from in stay.from..=stay.until - stay.gap {
      expect expected.visits[from..from + stay.gap].has(stay.name)
    }
  }
}

test "run does what plan printed, and that visits everyone in every window" (seed: u64)
    with scenarios {
  (input, last_slot) = random_yard(seed)
  with_tool(() => expect_run_follows_plan(input, last_slot, 20_000))
}

// A random yard seldom puts spare slots together, so these begin that way and then go on at random.
test "run does what plan printed once spare slots have been put together" (seed: u64)
    with scenarios {
  (start, effort) = each(
    (two_of_five_leave, 0),
    ("a 4\nb 10\nc 3\nd 8\nat 5 arrive f 11\nat 5 leave b\nat 5 arrive g 10\n", 100),
  )
  var rng = random.new(seed), input: Text = start, slot = 5
  for _ in 0..6 {
    slot += rng.below(4)
    name = ["a", "b", "c", "d", "f"][rng.below(5)]
    input.add("at {slot} leave {name}\nat {slot} arrive {name} {3 + rng.below(9)}\n")
  }

  with_tool(() => expect_run_follows_plan(input, slot, effort))
}

test "run does what plan printed as breaks are booked and cancelled" (seed: u64) with scenarios {
  var rng = random.new(seed), input = "c0 9\nc1 12\nc2 20\nc3 20\nc4 7\n", slot = 0
  for _ in 0..40 {
    slot += rng.below(4)
    (name, first) = ("c{rng.below(5)}", slot + rng.below(30))
    change = match rng.below(6) {
      0 => "cancel {first} {first + rng.below(6)}"
      1 | 2 => "break {first} {first + rng.below(4)}"
      3 => "leave {name}"
      else => "arrive {name} {2 + rng.below(20)}"
    }

    input.add("at {slot} {change}\n")
  }

  with_tool(() => expect_run_follows_plan(input, slot, 20_000))
}

test "run does what plan printed as gaps are changed" (seed: u64) with scenarios {
  var rng = random.new(seed), input = "c0 9\nc1 12\nc2 20\nc3 20\nc4 7\n", slot = 0
  for _ in 0..60 {
    slot += rng.below(4)
    (name, first) = ("c{rng.below(5)}", slot + rng.below(30))
    change = match rng.below(12) {
      0 => "break {first} {first + rng.below(3)}"
      1 => "leave {name}"
      2 | 3 => "arrive {name} {2 + rng.below(20)}"
      else => "gap {name} {2 + rng.below(20)}"
    }

    input.add("at {slot} {change}\n")
  }

  effort = each(0, 20_000)
  with_tool(() => expect_run_follows_plan(input, slot, effort))
}

test "a name's length only adds to the lines that have it" (seed: u64, length: u8) with scenarios {
  input = random_yard(seed).0
  name = "c0" + "x".repeat(Int(length))
  with_tool(() => {
    short = run_command("plan --effort 2000", input: input).stdout.lines()
    long = run_command("plan --effort 2000", input: input.replace("c0", name)).stdout.lines()
    expect long.size == short.size
    for at, line in long {
      renamed = line.replace(name, "c0")
      expect renamed.words().list() == short[at].words().list()
      expect renamed.size <= short[at].size + 40
    }
  })
}
