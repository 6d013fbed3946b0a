# Notes

## Open questions
None.

## Rules that must always hold
1. No admitted container goes unchecked for a whole gap, including across the rotation's end and
   during a changeover, whether it stays or has just arrived. A break's slots count towards its
   wait.
2. The dispatcher visits exactly what the printed rotation says, one container at most in each slot.
3. A refused arrival, break or change of gap changes nothing. The containers stay in the yard with
   their gaps and their slots, and the breaks stand.
4. A set that needs more than all the slots is called impossible, however slight the excess. Nothing
   is called impossible that could be done, so a search that runs out of effort says undecided.
5. A container that has left is never visited, and its leaving moves no other. Until another is
   admitted or a break is granted, a newcomer whose gap is as long or longer is never refused,
   however long the rotation is.
6. No newcomer is refused when the spare slots would serve it, so long as the lead-in and the
   rotation together are no longer than 1,000,000 slots. Until the last break is over, it then takes
   them before any replanning. A break's slots aren't spare.
7. A container that takes spare slots moves nobody, and has no slot that it could do without. If it
   takes just one of the rotation's, its `every` is more than half its gap, and the slots that it
   skips stay spare.
8. Nobody is visited in a granted break unless it's cancelled, whatever arrives, leaves or is booked
   later. The rotation never holds a break, so the lead-in reaches at least to the last one's end.
9. A break whose slots have no visit is granted and moves nobody. Nor does cancelling move anybody.
10. A change to a gap that's as long or longer is never refused, and moves nobody.
11. A change of gap doesn't start a wait afresh.
    - After a shorter gap, the next visit comes within that gap of SLOT, and no later than it was
      due.
    - After a longer gap, it's due at the later of two slots: as it was, or the new gap after the
      last visit. So a longer gap never brings a visit forward.
    - It's also due no later than it would be without that slot's earlier `gap` lines for the
      container, which are left out all together. So after gaps of 10, 200 and 20 in one slot, the
      visit is due as it would be after 20 alone, and not as after 10 and 20.
12. What it costs to keep a rotation through later changes depends on the entries in its table and
    lead-in, and not on how large the gaps are or where the visits fall.

## Other rules
**Input**
- The whole input is read before anything is planned, so a mistake in it gives no output.
- A name can't be `-`, begin with `#` or have control characters. A comment may have the invisible
  characters that a name can't.
- Lines end with LF or CR LF. Any other break inside a line, even in a comment, is an input error.
- A change takes effect before its slot's visit. Changes in one slot go in the file's order, so list
  a departure before the arrival that needs its room.
- A departure or a change of gap of a task that isn't in the yard changes nothing, not even the exit
  code. If no earlier line has its name, it's an input error.

**Arrivals**
- The starting tasks are admitted or refused together. If they're refused, no change is looked at,
  and `run` prints no visits.
- A newcomer's wait begins in the slot of its arrival, so one that can't be fitted in at once is
  refused, and never queued. It can arrive again later.
- A container that leaves and comes back starts its wait afresh, even in the same slot, and it's out
  of the yard if it's then refused.
- A set that needs no more than all the slots, such as gaps of 2, 3 and 100, has a reason of its own
  when every order of visits has been ruled out.
- A newcomer that has several reasons to be refused gets the first of these: it's already there, the
  set needs more than all the slots, its gap can't span a break. After those, gaps that have no
  rotation at all are named as they are with no break ahead.
- Rounding respects the waits that have already begun. A changeover tries the doubling families with
  the most spare slots first: as many as `--effort` divided by the number of tasks, and at least 32.
  The search then has the whole effort again.
- When spare slots are put together, a newcomer gets those of the shortest gap that has left since
  the last admission or granted break, if its own is as long. Otherwise it chooses among them all,
  over the rotation's whole length. So it does too if that departure shortened the rotation, within
  the limit of rule 6. It gives up the rotation's slots before the lead-in's. Its slots are chosen
  before its `every` is doubled.
- A newcomer with just one slot of the rotation has its `every` doubled as often as its gap allows,
  and the rotation may grow. With several, its `every` divides the rotation's length.

**Changes of gap**
- A container keeps its slots if every window of its new gap from SLOT on has one, and one of them
  is in time for rule 11. That isn't an admission, so the room that a departure made is still there.
- A container that has to give up its slots gets just what it would by leaving and arriving, if
  that's a refusal or has a visit in time for rule 11. Otherwise it goes through an arrival's steps
  again, with that visit due and the whole effort. The slots of a container that has left only count
  if they're in time. Once placed, it's last in the table, and that counts as an admission.
- Each line is judged in turn, with the gaps as they then stand. So with `a 8`, a break of 7 to 13
  that's booked between `at 7 gap a 80` and `at 7 gap a 8` is granted, the correction is impossible,
  and the gap stays 80.

**Breaks**
- Breaks that touch or overlap are one. If that would be as long as someone's gap, counted from SLOT
  on, it's impossible, and the refusal names the shortest gap and the earliest such break.
- A new plan fits visits around the breaks as late as they can be, shortest gaps first, and rounds
  the gaps for the rotation after them. If that fails, it searches, which uses up effort for each
  task and each slot of the longest break, at every slot on its way.
- A break may be booked again, in whole or in part. Cancelling takes slots out of whatever breaks
  have them, however they were booked, and may split one in two.
- A break granted in spare slots lengthens the lead-in just to its end, and cancelling doesn't
  shorten it. Once every break is over or cancelled, replanning comes before putting spare slots
  together again, even if that lead-in is still running.

**Output**
- The order is spelled out for rotations of up to 100 slots.
- The table's column of names is at most 40 wide. A longer name is printed whole, and sticks out.
- `plan` ends with the final rotation, unless the last one that it printed still holds. So a line
  that changes nothing, such as a cancellation that finds no break, brings no final table.
- `run` prints refusals on standard error, and ignores changes after its last slot.
- Output that can't be written exits with 101, or with 141 if the reader has gone.
