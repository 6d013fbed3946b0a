# Reviews
Each review describes the program as it was then. The two bugs below have since been fixed, and the
owner has answered the questions. README.md and NOTES.md say what holds today.

## 2027-01-09, after "Let me change a container's gap"
One bug was found. No wait beyond a gap was seen, nor any wrong "impossible".

### Bug: shortening one gap can use up all the memory, in a yard of three containers
    a 100000000000000000
    b 200000000000000000
    at 0 arrive c 400000000000000000
    at 350000000000000000 gap b 100000000000000000

**The right answer** is that `plan` grants the change at once, and exits with 0. The yard is nearly
idle, and README.md allows 18 digits and says that the table "grows with the tasks and not with a
doubling rotation's length". With 10, 20, 40 and `at 35 gap b 10`, the change is granted.

**What it did:** it printed the lines for slot 0, then "The program ran out of memory", and exited
with 102.

With smaller numbers in the same proportions the answer is right, but the cost grows with the gaps:

| a's gap | Input | What it took |
|-|-|-|
| 100,000,000 | the four lines | about 4 s and 2.3 GB |
| 1,000,000 | the four lines, then 5,000 times `at 3500000 arrive d 4000000` and `at 3500000 leave d` | 48 s, against 0.03 s without the `gap` line |

Leaving and arriving in place of the `gap` line takes no time, even with 18 digits. About 1 in 1,000
drawn small yards with gaps in the tens of millions was slow, and the shortest had a `gap` line.

### For the owner to decide
README.md or NOTES.md allows each of these, but they could hurt a user.
1. **A nearly idle yard refuses a unit that runs warm.** With `c0 100000` to `c99 100000`, which need
   0.1% of the slots, `at 100000 gap c99 50` is impossible, and so is `at 100000 break 100000 100000`.
   That's true, but only because the rotation put all the visits in a row. Should it spread them out?
2. **Booking out and in again can hide a missed check.** With `a 8`, `b 8`, `at 8 leave a` and
   `at 8 arrive a 5`, a is unchecked in slots 1 to 8, and the exit code is 0. `at 8 gap a 5` visits it
   in slot 8. Should a container that comes back in the same slot keep its wait? This bears on the
   open question in NOTES.md.
3. **Longer gaps can get a whole yard refused.** Gaps of 3, 4 and 5 with ten of 1000 are admitted. With
   ten of 1000000000 they're undecided, and `run` visits nobody. As arrivals at slot 0, all ten are
   admitted. Should undecided starting tasks be tried one by one?
4. **Names that look alike are different containers.** Joining two files can leave a byte-order mark
   before a name. `a 4` twice is then no error, and after `at 1 leave a` the other is still visited.
   A zero-width space is accepted in a name too. Should such characters be refused?

### What was tried
- 48,000 drawn yards with every kind of change, at efforts from 0 to the default, against a separate
  checker. It rebuilt the visits from `plan`, compared them with `run`, and checked every wait, break,
  spare row, final table and exit code, that no spare slots were overlooked, and small "impossible"
  answers by brute force.
- 130,000 drawn yards with gaps in the tens of millions, and 110,000 with up to 300 tasks at loads of
  5% to 60%, for crashes, slow runs and needless "undecided".
- A million tasks: at a load of exactly 1, too dense to round, and with gaps far apart. Breaks 20,000
  slots ahead, and changes in the last slot that can be named.
- Empty and repeated input, lines cut short, names like `at`, odd spaces, CR LF, a link, a folder, a
  full disk, and the program's own output as its input.

## 2027-01-09, a second look, where the first didn't
One more bug was found, and it's only about time. The one above is still open. No wrong visit or
wrong "impossible" was seen.

### Bug: one arrival with a break ahead makes every later change slow, in a yard of three containers
    a 990000
    at 0 break 10 10
    at 0 arrive b 330000

Then 25,000 times `at 20 arrive d 4000000` and `at 20 leave d`. Unlike the bug above, there's no `gap`
line.

**The right answer** takes well under a second. With the second and third lines swapped, it takes
0.04 s. README.md says that the table "grows with the tasks and not with a doubling rotation's length",
and gives a millisecond a change for 10,000 tasks. Its exception, a task with very many slots, doesn't
apply: b has three in the rotation, and the break is over.

**What it did:** `plan` took 79 s, and `run --slots 21` took 78 s, though every change was admitted.
That's 1.6 ms a change. With `a 604800` and a gap of 302400 for b, which are a week and half a week in
seconds, 10,000 changes took about 10 s, against 0.01 s.

### For the owner to decide
README.md or NOTES.md allows each of these, but they could hurt a user.
1. **Correcting a mistyped gap can hide a missed check.** With `a 8`, `at 7 break 7 13` is impossible.
   After `at 7 gap a 80` and `at 7 gap a 8`, it's granted: a is unchecked in slots 1 to 13, and the exit
   code is 0, though its gap was 8 in every slot. NOTES.md's rule 17 allows that, but rule 1 reads as if
   it didn't. Should changes of gap in one slot count as just the last?
2. **Booking a break early can get it refused.** Eight gaps of 20 and four of 23 need 57% of the slots.
   `at 0 break 480 488` is undecided, and `at 451 break 480 488` is granted, so the break fits. README.md
   warns only of a far-off break "that doesn't fit, or one in a nearly full yard". This happened in 112
   of 30,000 drawn yards at loads of 30% to 70%, with breaks up to half the shortest gap. Should the
   planner try leaving the rotation alone until the break is near?
3. **A refusal can suggest another slot when none will do.** With gaps of 3, 9, 9, 14 and 3,
   `at 30 arrive z 1000` gets "no rotation can serve gaps of ...". With 100000 for z, it gets "starting
   from this slot", of which NOTES.md says that "another slot may do". A controller could retry for
   ever, at 0.6 s a try. Should the wording allow for that?
4. **The table can be very large.** One gap of 2 and 100,000 of 17 digits make `plan` print 48 MB, which
   is about 480 bytes a task, and use 250 MB. README.md mentions only the time. Should long rows of
   spare slots be cut short?

### What was tried
- README.md's figures. The week held in 408 drawn weeks, with 19 mixes of gaps and short, long and equal
  stays: nothing was refused. With stays of 60 to 300 slots and a few short gaps, a week took up to
  9 s. Nothing was undecided in 30,000 yards of up to 4 tasks with many breaks. In 25,000 yards of up to
  20,000 tasks, no run with one change took more than 2.2 s or 125 MB.
- On those 30,000 yards: deleting the refused lines changed nothing else, a shorter `run` was the start
  of a longer one, and a change of gap differed from leaving and arriving only where a visit was due.
- 109,000 drawn yards with no `gap` line and gaps of up to 17 digits, for crashes, long output and slow
  later changes. Yards of up to 3,000 tasks with 2,000 swaps and breaks. Arrivals sorted by gap.
- Missing, repeated, negative and huge options. Closed or full standard error, closed input and output,
  non-blocking pipes, input a byte at a time, UTF-16, NULs, odd numerals, and `#` in odd places.
