# Notes

## Open questions
- SPEC.md calls a set impossible when it needs more than all the slots. Some lighter sets have no
  rotation either, such as gaps of 2, 3 and 100. When the search has ruled out every order of
  visits, this program calls those impossible too, with a reason of their own.
- SPEC.md doesn't say when a new container's wait begins. Here it begins in the slot of its arrival,
  so a container that can't be fitted in at once is refused, and never queued.

## Rules that must always hold
1. No admitted container goes unchecked for a whole gap, including across the rotation's end.
2. That holds during a changeover too, both for the containers that stay and for the one that arrives.
3. The dispatcher visits exactly what the printed rotation says, one container at most in each slot.
4. A refused arrival changes nothing for the containers that are already there.
5. A set that needs more than all the slots is called impossible, however slight the excess.
6. Nothing is called impossible that could be done. A search that runs out of effort says undecided.
