# Notes

## Open questions
- **Does "unbeaten" hold of an unfinished search?** Boxes have lower limits as well as upper ones, and the largest is asked about first, so the best solution in one box can be beaten by a later find in another. The front is read as "unbeaten by anything found so far", and a beaten solution leaves it.
- **How strict is "never asked about again"?** It's read strictly: no request shares even one point with space that's known to be empty. That includes the space that a solution shows to be empty by being the least in its box. Overlapping requests with upper limits alone would take fewer solver calls, but would break this reading.

## Rules that always hold
1. No reported solution is matched or beaten on every objective by another.
2. A region shown to be empty is never asked about again.
3. The front is called complete only when no box remains.
4. An answer outside the requested limits is rejected, and changes nothing.
5. No compromise is lost: anything that the solver could find is either matched or beaten by a reported solution, or is still in a box.
6. The next request is always for the largest box.
