# pinwheel

Finds an endless rotation that visits one task in each time slot, and each task at least once in
every window of its own length, which is its *gap*. It keeps that promise as tasks arrive and leave.
It was made for a yard controller that checks refrigerated containers.

    stet build -o tmp/pinwheel
    tmp/pinwheel plan yard.txt             # the rotations, spare slots and refusals
    tmp/pinwheel run yard.txt --slots 20   # a line for each slot: its number, and a task or -

With no file, it reads standard input:

    $ printf 'bing 2\nrainier 5\nlapins 9\n' | tmp/pinwheel plan
    slot 0: 3 tasks admitted, by rounding gaps down to 2, 4, 8, ...
      rotation from slot 0: 1 of every 8 slots spare
      order: lapins bing rainier bing - bing rainier bing
      task     gap  every  from slots
      bing       2      2  1
      rainier    5      4  2
      lapins     9      8  0
      -                 8  4

So rainier is visited in slots 2, 6, 10 and so on, and `-` marks the spare slots. The order is
spelled out for rotations of up to 100 slots. A changeover may begin with a *lead-in* of one-off
visits.

## Input
    NAME GAP                  # a task that's there from slot 0. These come first
    at SLOT arrive NAME GAP   # changes, in order of their slots
    at SLOT leave NAME

A gap of 3 means that any 3 slots in a row have a visit. Numbers can have up to 18 digits.
[yard.txt](yard.txt) is a sample with a changeover and a refusal.

## How it decides
1. A departure frees its slots, and nobody else moves. Nor does anybody move if an arrival can take
   one spare slot of the rotation: one whose row in the table repeats at least as often as the
   newcomer's gap, and that comes up in time. Rarer spare slots are never put together, and a
   lead-in's aren't used. So beside `a 120`, a gap of 120 takes a spare slot, but a gap of 60 doesn't.
2. Otherwise the whole yard is planned again, and any task may move. A set whose shares 1/gap
   add up to more than 1 is **impossible**.
3. The gaps are rounded down to a doubling family, such as 3, 6, 12, with first visits that respect
   the waits that have already begun. With many varied gaps, this works up to about 70% of the slots.
4. If no family fits, it searches. That suits up to about 20 tasks. If every order of visits fails,
   the answer is **impossible**. If `--effort N` runs out first, it's **undecided**. The default,
   10000000, takes under a second and up to about 200 MB, and both grow in step with N.

| Exit code | Meaning |
|-|-|
| 0 | Everything was admitted |
| 1 | Something was refused as impossible, or was already in the yard |
| 2 | The input or the command line is wrong, and nothing was planned |
| 3 | Something was refused as undecided, and nothing for the reasons under 1 |

The dispatcher has three counters (slot, lane and round), and reads a table that grows with the
tasks and not with a doubling rotation's length. On one core, `run` prints about 100 million slots a
second for 1,000 tasks, and `plan` takes a second for a million tasks. Each arrival or departure
checks the whole yard again, which takes under a millisecond for 10,000 tasks.

## What's proved, checked and tested
**Checked on every change.** The planners aren't proved. Each schedule has to pass a check before
it's used, and the program stops with a panic if one doesn't.

**Proved,** for every input on which it doesn't panic:
- Given that check, a task in the yard has a visit in every window of its gap from its arrival on:
  for ever, across the rotation's end, and through any number of changeovers.
- An arrival or a departure drops no other task, and changes no gap and no earlier slot.
- A refused arrival changes nothing.
- The dispatcher gives each slot the visit that the schedule has for it, and does so without
  allocating.
- A set that's planned afresh is refused for needing more than all the slots exactly when it does.

**Only tested:**
- That rotations and changeovers are found, and that the search's "impossible" is true. Its verdicts
  are compared with a brute-force model's, from every position of all sets of up to 4 short gaps.
- That the planners' schedules pass the check, and that a task isn't visited once it has left.
- Reading the input, the printed report and its spare slots, and that `run` switches schedules in
  the right slot. One test rebuilds the visits from the printed plan and compares them with `run`'s.
  test/large.sh checks every wait in a yard of 10,000 tasks with 4,000 changes.
