# Notes

## Open questions
None.

## Rules that must always hold
1. No admitted container goes unchecked for a whole gap, including across the rotation's end.
2. That holds during a changeover too, both for the containers that stay and for the one that arrives.
   A break's slots count towards a container's wait.
3. The dispatcher visits exactly what the printed rotation says, one container at most in each slot.
4. A refused arrival or break changes nothing for the containers and breaks that are already there.
5. A set that needs more than all the slots is called impossible, however slight the excess.
6. Nothing is called impossible that could be done. A search that runs out of effort says undecided.
7. A container that has left is never visited, and its leaving moves no other.
8. No newcomer is refused when the spare slots would serve it, so long as the lead-in and the
   rotation together are no longer than 1,000,000 slots. A break's slots aren't spare.
9. Once a container has left, and until another is admitted or a break is granted, a newcomer whose
   gap is as long or longer is never refused, however long the rotation is.
10. A container that takes spare slots moves nobody, and has no slot that it could do without.
11. Nobody is visited in a granted break unless it's cancelled, whatever arrives, leaves or is booked
    later. The rotation never holds a break, so the lead-in reaches at least to the last one's end.
12. A break whose slots have no visit is granted and moves nobody. Nor does cancelling move anybody.
13. Until the last break is over, a newcomer that the spare slots would serve, within the limit of
    rule 8, takes them before any replanning.
14. A newcomer that takes just one spare slot of the rotation has an `every` of more than half its
    gap. The slots that it skips stay spare.
15. A refused change of gap changes nothing: the container stays in the yard, with its old gap and
    its slots.
16. A gap that's as long or longer is never refused, and moves nobody.
17. A change of gap doesn't start a wait afresh. After a shorter gap, the next visit comes within
    that gap of SLOT, and no later than it was due. A longer gap is counted from the last visit.
18. A gap that's replaced in the slot in which it was set never lets a container wait longer. After a
    change of gap, the next visit is due no later than it would be without that slot's earlier `gap`
    lines for the container.
19. What it costs to keep a rotation through later changes depends on the entries in its table and
    lead-in, and not on how large the gaps are or where the visits fall.

## Other rules
- A set that needs no more than all the slots, such as gaps of 2, 3 and 100, is called impossible
  too once every order of visits has been ruled out. It has a reason of its own.
- A newcomer's wait begins in the slot of its arrival, so one that can't be fitted in at once is
  refused, and never queued.
- A container that leaves and comes back starts its wait afresh, even in the same slot, and it's out
  of the yard if it's then refused.
- A container keeps its slots if every window of its new gap from SLOT on has one, and one of them
  is in time for rule 18. That isn't an admission, so the room that a departure made is still there.
- Rule 18 leaves out all of the slot's earlier `gap` lines together. So after gaps of 10, 200 and 20
  in one slot, the visit is due as it would be after 20 alone, and not as after 10 and 20.
- A longer gap never brings a visit forward. If it follows a shorter one with no visit in between,
  the visit is due at the later of the two: as it was, or the new gap after the last visit.
- A container that has to give up its slots gets just what it would by leaving and arriving, if
  that's a refusal or has a visit in time for rules 17 and 18. Otherwise it goes through an arrival's
  steps again, with that visit due. The slots of a container that has left only count if they're in
  time.
- A short gap that arrives in a long rotation keeps its many slots, since moving nobody matters more.
- A rotation needn't spread its visits out.
- The starting tasks are admitted or refused together. If they're refused, no change is looked at,
  and `run` prints no visits.
- A change takes effect before its slot's visit. Changes in one slot go in the file's order, so list
  a departure before the arrival that needs its room.
- A refused task can arrive again later.
- A departure or a change of gap of a task that isn't in the yard changes nothing, not even the exit
  code, and brings no final table. If no earlier line has its name, it's an input error.
- A name can't be `-`, begin with `#` or have control characters. A comment may have the invisible
  characters that a name can't.
- Lines end with LF or CR LF. Any other break inside a line, even in a comment, is an input error.
- The whole input is read before anything is planned, so a mistake in it gives no output.
- A changeover tries the doubling families with the most spare slots first: as many as `--effort`
  divided by the number of tasks, and at least 32. The search then has the whole effort again.
- When spare slots are put together, a newcomer gets those of the shortest gap that has left since
  the last admission or granted break, if its own is as long. Otherwise it chooses among them all,
  over the rotation's whole length. So it does too if that departure shortened the rotation, within
  the limit of rule 8. It gives up the rotation's slots before the lead-in's. Its slots are chosen
  before its `every` is doubled.
- A break may be booked again, in whole or in part. Cancelling takes slots out of whatever breaks
  have them, however they were booked, and may split one in two.
- A break granted in spare slots lengthens the lead-in just to its end, and cancelling doesn't
  shorten it. Once every break is over or cancelled, replanning comes before putting spare slots
  together again, even if that lead-in is still running.
- A cancellation that finds no break changes nothing, so it brings no final table either.
- A newcomer that has several reasons to be refused gets the first of these: it's already there, the
  set needs more than all the slots, its gap can't span a break. After those, gaps that have no
  rotation at all are named as they are with no break ahead.
- The table's column of names is at most 40 wide. A longer name is printed whole, and sticks out.
- `plan` ends with the final rotation, unless the last one that it printed still holds.
- `run` prints refusals on standard error, and ignores changes after its last slot.
- Output that can't be written exits with 101, or with 141 if the reader has gone.
