# pinwheel

pinwheel tells a yard controller which refrigerated container to check in each time slot. Each
container, or *task*, has a *gap*: with a gap of 3, any 3 slots in a row must include a visit to it.
The program finds an endless rotation that keeps every gap. It goes on keeping them as tasks arrive,
leave and change their gaps, and around the controller's breaks. It refuses what it can't fit in,
and says why.

## Planning and running a yard
Build the program, and describe a yard that starts with two tasks and then has four changes:

    stet build -o tmp/pinwheel
    cat > tmp/monday.txt <<END
    bing 3
    rainier 6
    at 2 arrive lapins 6
    at 4 break 8 8
    at 9 gap rainier 3
    at 10 arrive skeena 2
    END

`plan` prints the rotation, and what came of each change:

    $ tmp/pinwheel plan tmp/monday.txt
    slot 0: 2 tasks admitted, by rounding gaps down to 3, 6, 12, ...
      rotation from slot 0: 3 of every 6 slots spare
      order: rainier bing - - bing -
      task     gap  every  from slots
      bing       3      3  1
      rainier    6      6  0
      -                 3  2
      -                 6  3
    slot 2: lapins (gap 6) admitted, in spare slots: every 6 from slot 3
    slot 4: break 8-8 granted, in spare slots
    slot 9: rainier (gap 3) changed, in spare slots: every 3 from slot 11
    slot 10: skeena (gap 2) refused, impossible: the set needs more than all the slots (about 133.3%)
    in the end: 3 tasks
      rotation from slot 9: 1 of every 6 slots spare
      order: lapins bing rainier - bing rainier
      task     gap  every  from slots
      bing       3      3  10
      lapins     6      6  9
      rainier    3      3  11
      -                 6  12

So bing is visited in slots 1, 4, 7 and so on, and `-` marks the spare slots. A table may also begin
with a *lead-in* of one-off visits, which come before the rotation.

`run` prints what to do in each slot:

    $ tmp/pinwheel run tmp/monday.txt --slots 10
    0 rainier
    1 bing
    2 -
    3 lapins
    4 bing
    5 -
    6 rainier
    7 bing
    8 #break
    9 lapins

With no file, both commands read standard input. [yard.txt](yard.txt) is another sample. These are
all the forms of line:

    NAME GAP                   # The task is there from slot 0. These lines come first.
    at SLOT arrive NAME GAP    # The changes follow, in order of their slots.
    at SLOT leave NAME
    at SLOT gap NAME GAP       # From SLOT on, that's the task's gap.
    at SLOT break FIRST LAST   # Nobody is visited from FIRST to LAST, both included.
    at SLOT cancel FIRST LAST  # Any break slots among these become spare.

| Exit code | Meaning |
|-|-|
| 0 | Every task was admitted, and every break and change of gap was granted. |
| 1 | Something was refused as impossible, or was already in the yard. |
| 2 | The input or the command line is wrong, and nothing was planned. |
| 3 | Something was refused as undecided, and nothing for the reasons under 1. |

### How it decides
A newcomer takes a spare slot if one row of the table repeats often enough and comes up in time.
Otherwise the whole yard is planned again, and any task may move. So beside `a 120`, a gap of 120
moves nobody, but a gap of 60 brings a new plan. The planner rounds the gaps down to a doubling
family, such as 3, 6, 12, and if that fails, it searches. If the search gives up, the newcomer may
still get in by putting several spare slots together. With a break ahead, it tries that before
planning.

A task keeps its slots if they serve its new gap, and is otherwise placed like a newcomer, though
its wait doesn't start afresh. A break that has a visit in it brings a new plan.

A refusal says **impossible** when no order of visits would do, and **undecided** when the search
ran out of effort, which `--effort N` sets. [NOTES.md](NOTES.md) has the exact rules.

## Limits and costs
**Input**
- A number can have up to 18 digits.
- A break can't begin before SLOT, end before it begins, or end more than 20,000 slots after SLOT.
  Each is an input error, in a cancellation too.
- One byte-order mark is skipped at the start of any line. Otherwise a name with U+FEFF, U+00A0,
  U+200B to U+200F or U+2060 is an input error. Other names are compared byte for byte, so two that
  look the same, such as a Latin and a Cyrillic `a`, can be different tasks.

**What may be refused**
- With many varied gaps, rounding fills up to about 70% of the slots. The search suits up to about
  20 tasks.
- Spare slots are only put together if the rotation and what's left of the lead-in have at most
  1,000,000 slots, and one long gap can take a rotation past that. Swapping a task for one whose gap
  is as long has no such limit.
- Undecided starting tasks may get in as arrivals at slot 0. Gaps of 3, 4 and 5 with ten of
  1000000000 are undecided together, but as arrivals the ten are all admitted.
- Rotations don't spread their visits out, so an arrival can be impossible in one slot of a nearly
  idle yard and admitted in the next. Beside 100 gaps of 100000, a gap of 100 is impossible in slot
  100000 and admitted in 100001. But a refusal that says "starting from this slot" doesn't promise
  that another slot will do.
- A break that fits can be undecided when it's booked early, even in a half-full yard, and may be
  granted if it's booked again later. With eight gaps of 20 and four of 23, `at 0 break 480 488` is
  undecided, and `at 451 break 480 488` is granted. A far-off break that doesn't fit, or one in a
  nearly full yard, is often undecided too.
- At the default effort, nothing is undecided with up to 4 tasks, gaps up to 8 and breaks that end
  within 50 slots. At least 99 in 100 breaks and arrivals get through in a week of 10,080 slots,
  with gaps of 120 to 480, a load of 60%, and a 30-slot break every 240 to 300 slots, booked 480
  ahead.

**Time and memory.** These were measured on one machine, and yours may differ by a factor of two or
three.
- `run` writes about 80 million slots a second to a file, for 1,000 tasks. Another machine managed
  40 million.
- `plan` takes just under a second for a million tasks, and about 0.03 seconds for the week above.
  It can be ten times slower when the gaps are far apart, such as one of 2 and the rest of 17
  digits.
- At the default effort of 10000000, a search that gave up took up to half a second and 70 MB in
  drawn yards. Both grow with `--effort`.
- Each change checks the whole yard again. With 10,000 tasks that takes about a millisecond, or five
  if a shorter gap needs other slots. So 20,000 arrivals into an empty yard take half a minute.
- A short gap that arrives in a long rotation keeps its many slots, since moving nobody matters
  more. That slows every change until it leaves or there's a new plan. After
  `at 0 break 20000 20000` and a gap of 19000, a gap of 3 has about 5,500 slots, and a change takes
  0.4 milliseconds rather than a microsecond. With 330,000 slots, it takes about 8 milliseconds.

## What's proved and what's tested
The first command checks the proofs. The second runs the tests, and the scripts in test/, which put
large yards through the built program.

    stet prove --thorough
    stet test --thorough --scripts

The proofs begin with the tasks and changes as they were read, and take the standard library on
trust. They don't show that the program finishes, or how long it takes.

**These are proved.**
- Every gap is kept for ever, from a task's arrival or its last change of gap on, through any number
  of new plans and breaks. Each schedule is also checked for that before it's used.
- Nobody is visited in a break, or after leaving. Only a granted booking makes a break, and only a
  cancellation removes one.
- `run` makes each change once, in its own slot and in the file's order, and prints just the visits
  and breaks that result, unless its output fails or the starting tasks are refused. The data behind
  `plan`'s table has those same visits, and calls no slot spare that has one.
- A change drops no other task, and alters no other gap and no earlier slot. A refused one alters
  nothing.
- Nobody else moves for a departure, a cancellation, a break whose slots have no visit, or a task
  that takes spare slots. A task keeps its slots if they serve its new gap and have the visit that's
  due, as they always do for a gap that's as long or longer.
- A newcomer takes no spare slot that it could do without. If it takes just one in the rotation, its
  `every` is more than half its gap.
- Within the limit of 1,000,000 slots, no newcomer or change of gap is refused that the spare slots
  would serve, and with a break ahead a newcomer takes them. Once a task has left, and until another
  is admitted or a break is granted, no newcomer is refused whose gap is as long.
- A change of gap doesn't restart a wait, and several in one slot gain no time over the last alone.
- "Impossible" is true of the waits as they stand in that slot, and so is the reason that's given.
  An earlier choice of rotation might have left room. A change of gap may be judged on a fresh wait,
  which gives it more time. src/deadlines.stet has the definitions.
- Starting tasks or an arrival that need more than all the slots are always called impossible. They,
  and a break, are only undecided once rounding has failed and the search has used up its effort.
- Once its input is read, `run` only crashes if memory or the stack runs out, or a rotation needs
  more than 4 billion nodes to store. It needs at most 128 for each repeating visit, however large
  the gaps are, and picking a slot's visit allocates no memory.

**These are only tested.**
- A plan is found when there is one. The proofs would allow "undecided" for an easy set, or a new
  plan where a spare slot would have done. So small yards are compared with a model that tries every
  order of visits, and three drawn weeks are run in full.
- A changed task gets just what leaving and arriving would give it, unless that misses the visit
  that's due. That includes being undecided only as a last resort.
- The planner passes all of its effort on to rounding and the search.
- No spare slot is left off the table, and a newcomer gets the ones that NOTES.md says.
- A small table makes for quick changes.
- The input and the options are read rightly, and the exit codes are right.
- `plan` makes the same changes as `run`, and its words and numbers are right. One test rebuilds the
  visits from the printed plan, and compares them with `run`'s.
