# Reviews

## 2027-01-09, after "Let me change a container's gap"
One bug was found. No wait beyond a gap was seen, nor any wrong "impossible".

### Bug: shortening one gap can use up all the memory, in a yard of three containers
    a 100000000000000000
    b 200000000000000000
    at 0 arrive c 400000000000000000
    at 350000000000000000 gap b 100000000000000000

**The right answer** is that `plan` grants the change at once, and exits with 0. The yard is nearly
idle, and README.md allows 18 digits and says that the table "grows with the tasks and not with a
doubling rotation's length". With 10, 20, 40 and `at 35 gap b 10`, the change is granted.

**What it did:** it printed the lines for slot 0, then "The program ran out of memory", and exited
with 102.

With smaller numbers in the same proportions the answer is right, but the cost grows with the gaps:

| a's gap | Input | What it took |
|-|-|-|
| 100,000,000 | the four lines | about 4 s and 2.3 GB |
| 1,000,000 | the four lines, then 5,000 times `at 3500000 arrive d 4000000` and `at 3500000 leave d` | 48 s, against 0.03 s without the `gap` line |

Leaving and arriving in place of the `gap` line takes no time, even with 18 digits. About 1 in 1,000
drawn small yards with gaps in the tens of millions was slow, and the shortest had a `gap` line.

### For the owner to decide
README.md or NOTES.md allows each of these, but they could hurt a user.
1. **A nearly idle yard refuses a unit that runs warm.** With `c0 100000` to `c99 100000`, which need
   0.1% of the slots, `at 100000 gap c99 50` is impossible, and so is `at 100000 break 100000 100000`.
   That's true, but only because the rotation put all the visits in a row. Should it spread them out?
2. **Booking out and in again can hide a missed check.** With `a 8`, `b 8`, `at 8 leave a` and
   `at 8 arrive a 5`, a is unchecked in slots 1 to 8, and the exit code is 0. `at 8 gap a 5` visits it
   in slot 8. Should a container that comes back in the same slot keep its wait? This bears on the
   open question in NOTES.md.
3. **Longer gaps can get a whole yard refused.** Gaps of 3, 4 and 5 with ten of 1000 are admitted. With
   ten of 1000000000 they're undecided, and `run` visits nobody. As arrivals at slot 0, all ten are
   admitted. Should undecided starting tasks be tried one by one?
4. **Names that look alike are different containers.** Joining two files can leave a byte-order mark
   before a name. `a 4` twice is then no error, and after `at 1 leave a` the other is still visited.
   A zero-width space is accepted in a name too. Should such characters be refused?

### What was tried
- 48,000 drawn yards with every kind of change, at efforts from 0 to the default, against a separate
  checker. It rebuilt the visits from `plan`, compared them with `run`, and checked every wait, break,
  spare row, final table and exit code, that no spare slots were overlooked, and small "impossible"
  answers by brute force.
- 130,000 drawn yards with gaps in the tens of millions, and 110,000 with up to 300 tasks at loads of
  5% to 60%, for crashes, slow runs and needless "undecided".
- A million tasks: at a load of exactly 1, too dense to round, and with gaps far apart. Breaks 20,000
  slots ahead, and changes in the last slot that can be named.
- Empty and repeated input, lines cut short, names like `at`, odd spaces, CR LF, a link, a folder, a
  full disk, and the program's own output as its input.
