# pinwheel

Finds an endless rotation that visits one task in each time slot, and each task at least once in
every window of its own length, which is its *gap*. It keeps that promise as tasks arrive, leave and
change their gaps, and around booked breaks. It was made for a yard controller that checks
refrigerated containers.

    stet build -o tmp/pinwheel
    tmp/pinwheel plan yard.txt             # the rotations, spare slots and refusals
    tmp/pinwheel run yard.txt --slots 20   # a line for each slot: its number, and a task, - or #break

With no file, it reads standard input:

    $ printf 'bing 2\nrainier 5\nlapins 9\n' | tmp/pinwheel plan
    slot 0: 3 tasks admitted, by rounding gaps down to 2, 4, 8, ...
      rotation from slot 0: 1 of every 8 slots spare
      order: lapins bing rainier bing - bing rainier bing
      task     gap  every  from slots
      bing       2      2  1
      rainier    5      4  2
      lapins     9      8  0
      -                 8  4

So rainier is visited in slots 2, 6, 10 and so on, and `-` marks the spare slots. The order is
spelled out for rotations of up to 100 slots. A changeover may begin with a *lead-in* of one-off
visits.

## Input
    NAME GAP                  # a task that's there from slot 0. These come first
    at SLOT arrive NAME GAP   # changes, in order of their slots
    at SLOT leave NAME
    at SLOT gap NAME GAP      # from SLOT on, that's the task's gap
    at SLOT break FIRST LAST  # nobody is visited from FIRST to LAST, both included
    at SLOT cancel FIRST LAST # any break slots among these become spare

A gap of 3 means that any 3 slots in a row have a visit. Numbers can have up to 18 digits.
[yard.txt](yard.txt) is a sample with a changeover and a refusal.

One byte-order mark is skipped at the start of any line, so files can be joined. Otherwise a name with
U+FEFF, U+00A0, U+200B to U+200F or U+2060 is an input error. **Other names are compared byte for
byte,** so two that look the same can still be different tasks: a Latin and a Cyrillic `a`, an accent
written in two ways, or an invisible character that isn't in that list.

## How it decides
This is with no break ahead. [Breaks](#breaks) says what they change.

1. A departure frees its slots, and nobody else moves. Nor does anybody move if an arrival can take
   one spare slot of the rotation: one whose row in the table repeats at least as often as the
   newcomer's gap, and that comes up in time. So beside `a 120`, a gap of 120 takes a spare slot,
   but a gap of 60 goes on to the next step.
2. Otherwise the whole yard is planned again, and any task may move. A set whose shares 1/gap
   add up to more than 1 is **impossible**.
3. The gaps are rounded down to a doubling family, such as 3, 6, 12, with first visits that respect
   the waits that have already begun. With many varied gaps, this works up to about 70% of the slots.
   In a large yard, `--effort N` limits how many families are tried.
4. If that finds no plan, it searches. That suits up to about 20 tasks. If every order of visits
   fails, the answer is **impossible**. The search stops when `--effort N` runs out. The default,
   10000000, takes about a second and up to about 200 MB, and both grow in step with N.
5. If the effort ran out, an arrival tries the spare slots together, a lead-in's included. They will
   do if every window of its gap has one. It takes only those that it needs, and nobody moves. Its
   line ends like `in spare slots: once in 6 9, then every 8 from slot 15`.
   - If it needs just one slot of the rotation, it skips passes: `every` is doubled as often as its
     gap allows, and the rotation may grow. The slots that it skips stay spare.
   - The limit is **1,000,000 slots**, in the rotation and what's left of the lead-in together. One
     task with a longer gap can take a rotation past that.
   - A swap has no limit. Once a task has left, and until another is admitted or a break is granted,
     its slots are there for any gap that's as long as its own.
6. Otherwise the answer is **undecided**.

Undecided starting tasks may get in as arrivals at slot 0, which are judged one by one. Gaps of 3, 4
and 5 with ten of 1000000000 are undecided together, but as arrivals the ten are all admitted.

Rotations don't spread their visits out. Rounding puts them in a row, so their deadlines come in a
row too, and an arrival can be impossible in one slot of a nearly idle yard and admitted in the
next. Beside 100 gaps of 100000, a gap of 100 is impossible in slot 100000 and admitted in 100001.
But a refusal that says "starting from this slot" doesn't promise that another slot will do. It only
speaks of that one, and there may be no slot in which the change fits.

| Exit code | Meaning |
|-|-|
| 0 | Every task was admitted, and every break and change of gap granted |
| 1 | Something was refused as impossible, or was already in the yard |
| 2 | The input or the command line is wrong, and nothing was planned |
| 3 | Something was refused as undecided, and nothing for the reasons under 1 |

The dispatcher has four counters, and reads a table that grows with the tasks' listed slots, and not
with the rotation's length or where they fall. On one core, `run` prints about 100 million slots a
second for 1,000 tasks, and `plan` takes a second for a million tasks. Each arrival or departure
checks the whole yard again, which takes about a millisecond for 10,000 tasks, so 20,000 arrivals
into an empty yard take half a minute. Planning and changes can be ten times slower when the gaps
are far apart, such as one of 2 and the rest of 17 digits. A task that puts spare slots together in
a long rotation can have very many: with 330,000, each later change takes about 40 milliseconds.

So can a short gap that arrives once a long one has made the rotation grow. It keeps its many slots,
since moving nobody matters more. After `at 0 break 20000 20000` and a gap of 19000, a gap of 3 lists
about 5,500 slots in the rotation. Each later change then takes about half a millisecond, rather than
microseconds, until that task leaves or there's a new plan.

## Changing a gap
With `a 4` and `b 8` in the yard, `at 1 gap b 4` and `at 3 gap b 9` print:

    slot 1: b (gap 4) changed, in spare slots: every 4 from slot 4
    slot 3: b (gap 9) changed, in the same slots

1. If its slots serve the new gap from SLOT on, and have the visit that's due, the task keeps them,
   and nobody moves. That's always so for a gap that's as long or longer. Later changes are judged
   with the new gap.
2. Otherwise its slots are freed, and it's placed as a newcomer would be, last in the table. That
   counts as an admission.
3. If it's refused, the reason and the exit code are an arrival's, and the task stays in the yard with
   its old gap and its slots.

**Its wait doesn't start afresh,** as it would if it left and came back. A shorter gap is counted from
SLOT, but the visit that was due under the old gap stays due. If a newcomer's first visit would be too
late for that, the task is placed again with that deadline, which may move others or be refused. A
longer gap is counted from the last visit, and never brings a visit forward.

**A gap that's replaced in the same slot gains no time.** The next visit is also due no later than it
would be without that slot's earlier `gap` lines for the task. So with `a 8`, `at 7 break 7 13` is
impossible, even after `at 7 gap a 80` and `at 7 gap a 8`. Each line is still judged in turn: if the
break comes between those two, it's granted, the correction is impossible, and the gap stays 80.

A change in the same slots costs about as much as a departure. Otherwise it costs about half as much
again as leaving and arriving, and if the task is placed again, the planner has the whole effort again.

## Breaks
    $ printf 'a 3\nb 3\nat 2 break 3 3\nat 4 break 10 12\n' | tmp/pinwheel plan
    slot 0: 2 tasks admitted, by rounding gaps down to 3, 6, 12, ...
      rotation from slot 0: 1 of every 3 slots spare
      order: a b -
      task  gap  every  from slots
      a       3      3  0
      b       3      3  1
      -              3  2
    slot 2: break 3-3 granted, in a new plan
      lead-in from slot 2: a #break
      rotation from slot 4: 1 of every 3 slots spare
      order: b a -
      task  gap  every  from slots
      a       3      3  5
      b       3      3  4
      -              3  6
    slot 4: break 10-12 refused, impossible: a gap of 3 can't span the break in slots 10-12

A break's slots count towards every wait, and breaks that touch or overlap are one. The rotation
never holds a break, so the lead-in reaches at least to the last one's end.

1. If none of its slots has a visit, a break is granted **in spare slots**, and nobody moves.
2. If it would be as long as someone's gap, counted from SLOT on, it's **impossible**.
3. Otherwise anyone may move, and it's granted **in a new plan**. Visits are fitted around the breaks
   as late as they can be, shortest gaps first, and the gaps are rounded for the rotation after them.
4. If that finds no plan, it searches, and the answer may be **impossible** or **undecided**.

Until the last break is over, a newcomer first tries the spare slots together, within the same limit
of 1,000,000 slots. If they won't do, and the set doesn't need more than all the slots, it goes
through steps 2 to 4. Cancelling moves nobody.

**Limits**
- FIRST can't be before SLOT, nor LAST before FIRST, nor LAST more than **20,000 slots** after SLOT.
  Each is an input error, in a cancellation too.
- At the default effort, nothing is undecided with up to 4 tasks, gaps up to 8 and breaks that end
  within 50 slots.
- In a week of 10,080 slots, with gaps of 120 to 480, a load of 60% and a 30-slot break every 240 to
  300 slots, booked 480 ahead, at least 99 in 100 breaks and arrivals get through. In 1,400 drawn
  weeks no break was refused, and 8 of 1.3 million arrivals were. A week takes about 0.1 seconds.
- Step 3 takes about a second for a million tasks and a break of 20,000 slots. The search uses up
  effort for each task and each slot of the longest break, at every slot on its way. So a far-off
  break that doesn't fit, or one in a nearly full yard, is often undecided.
- A break that fits can be undecided too when it's booked early, even in a half-full yard, and may
  be granted if it's booked again later. With eight gaps of 20 and four of 23, `at 0 break 480 488`
  is undecided, and `at 451 break 480 488` is granted.

## What's proved, checked and tested
The proofs begin with the tasks and changes as they were read. They take the standard library on
trust. They don't show that the program finishes, or how much time it needs, and of its memory they
only bound a rotation's size. Their longer arguments are in src/proofs/.

**Proved**
- **Every gap is kept.** A task in the yard has a visit in every window of its gap from its arrival,
  or its last change of gap, on: for ever, across the rotation's end, and through any number of
  changeovers and breaks.
- **Nobody is visited in a break,** whatever arrives, leaves or is booked later. A slot becomes a
  break's only by a booking that's granted, and stops being one only by a cancellation that names it.
- **`run` prints those visits.** Unless its output fails or the starting tasks are refused, it prints
  a line for each slot with just the visit or the break that the yard has for it, and nothing else on
  standard output. That yard has had each change before the last slot just once, in its own slot and
  in the file's order, and no other. The dispatcher doesn't allocate.
- **An arrival** drops no other task, and changes no gap and no earlier slot. If it takes spare
  slots, nobody moves, and dropping any one of them would break its gap. If just one of them is in
  the rotation, its `every` is more than half its gap. If it's refused, nothing changes.
- **Spare slots aren't overlooked.** Within the limit of 1,000,000 slots, no newcomer is refused if
  every window of its gap has a spare slot, and with a break ahead it takes them. In a rotation of
  any length, once a task has left and until another is admitted or a break is granted, no newcomer
  is refused whose gap is as long. With no break ahead, spare slots are only put together once
  rounding and the search have given up.
- **A booking** drops no task, and changes no gap and no earlier slot. It's granted in spare slots
  exactly when they have no visit. Then nobody moves, and the lead-in grows no further than its end.
  If it's refused, nothing changes. **A cancellation** moves nobody, and doesn't shorten the lead-in.
- **A change of gap** drops no task, and changes no other gap and no earlier slot. If it's refused,
  nothing changes. If the task's slots serve the new gap and have the visit that's due, it keeps them
  and nobody moves. That's always so for a gap that's as long or longer. If it takes spare slots,
  nobody else moves. Within the limit of 1,000,000 slots, it isn't refused if the spare slots and its
  own would do.
- **A change of gap doesn't restart a wait.** After a shorter gap, the visit that was due stays due.
  A longer gap is counted from the last visit, and never brings a visit forward. However many changes
  a task's gap has in one slot, its visit is due no later than after the last one alone.
- **A departure** takes the task out and makes its later slots spare, and changes no other slot.
  Only tasks that are in the yard are visited.
- **"Impossible" is true.** From the waits as they stand in that slot, every order of visits that
  keeps the breaks misses a deadline sooner or later. Another rotation, chosen earlier, might have
  left room. A change of gap is judged on the task's own wait, or on a fresh one, which gives it more
  time. src/deadlines.stet has the definitions.
- **The reasons are true too.** Gaps that are said to have no rotation have none. A task is refused
  as already there exactly when it is. "Can't span" names the shortest gap, and the whole of the
  earliest break that's as long. A set that's said to need more than all the slots does.
- **"Undecided" is a last resort** for the starting tasks, an arrival and a break. A set that needs
  more than all the slots is always called impossible. Otherwise, "undecided" only comes once
  rounding has found no plan and the search has used up the effort that it was handed. The planner is
  handed all of `--effort`. For a change of gap, see below.
- **`run` only crashes for lack of room.** Once its input is read, it doesn't panic, unless memory or
  the stack runs out, or a rotation's table passes 4 billion entries. That also holds for the
  planning in `plan`, but not for its report. Every plan passes the check below.
- **A rotation stays small.** It's stored in at most 128 nodes for each repeating visit that it's
  built from, however large the gaps are and wherever those visits fall.
- **The data behind the printed table** has just the visits that are dispatched, and calls no slot
  spare that has a visit. Printing it is only tested.

**Checked at run time too.** Each schedule has to pass a check of every wait before it's used.

**Only tested**
- That a plan is found when there is one. The proofs would allow "undecided" for an easy set, or a
  new rotation where a spare slot would have done. Rounding is compared with trying every family,
  also in a changeover, and the search with a brute-force model, from every position of all sets of
  up to 4 short gaps.
- How well breaks are planned. Drawn yards of up to 4 tasks are compared with a brute-force model,
  and three drawn weeks are run in full.
- That a changed task gets just what leaving and arriving would give it, unless that misses the visit
  that's due. That includes being called "undecided" only as a last resort. Drawn changes are
  compared with leaving and arriving, and their refusals with a brute-force model.
- That the planner passes that effort on to rounding and the search, and that no spare slot is left
  off the list.
- Which spare slots a newcomer gets when they're put together, and that `every` divides the
  rotation's length if it has several in the rotation.
- That a small table makes for quick changes. Drawn rotations have few spare runs to look through,
  and test/large.sh times every kind of change, 25,000 times over, in small yards with long rotations.
- Reading the input and the options, the exit codes, and that `plan` makes the same changes as `run`.
- The words and numbers that `plan` prints, and the wording of refusals. One test rebuilds the visits
  from the printed plan and compares them with `run`'s, and checks the order, the spare rows and the
  spare counts against the table. test/large.sh checks every wait in a yard of 10,000 tasks with
  4,000 changes, in one where 1,000 gaps are shortened, in one whose spare slots are put together at
  the limit, and in one of 100,000 tasks with breaks that end 20,000 slots ahead.
