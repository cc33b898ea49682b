# Notes

## Open questions
- **Does "unbeaten" hold of an unfinished search?** Boxes have lower limits as well as upper ones, and the largest is asked about first, so the best solution in one box can be beaten by a later find in another. The front is read as "unbeaten by anything found so far", and a beaten solution leaves it. `confirmed_front` gives the solutions that can no longer be beaten.
- **How strict is "never asked about again"?** It's read strictly: no request shares even one point with space that's known to be empty. That includes the space that a solution shows to be empty by being the least in its box. Overlapping requests with upper limits alone would take fewer solver calls with three or more objectives, and never find a solution that's later beaten, but would break this reading and rule 8. The strict reading's price:
  - The benchmark's searches with four, five and six objectives take 20,209, 35,562 and 36,859 requests. Overlapping requests would take an estimated 9,000 to 10,000 each.
  - The size of the front doesn't limit the requests. Take the compromises `[0, 1, 100000]` and `[1, 0, 0]`, and the beaten solutions `[2 + i, 10001 - i, 50000]` for `i` in `0..10000`, with limits that just hold them all. That search takes 9,904 requests.
- **Must saved answers survive a change to the package (rule 8)?** SPEC.md doesn't ask for it. It's kept, so no change may cut or order the boxes differently, even to save requests.
- **Should a solver be able to give up on a box?** It can't, so one box that's too hard stops the whole search. The only way past is a guess: `:none_exists`, or a solution that may not be the least. That can lose compromises with no warning. Within 0 to 9 on two objectives, answering `[5, 5]` where `[1, 1]` exists gives a complete front of just `[5, 5]`. A third answer could set the box aside and leave the front incomplete, but would be an exception to rule 6.
- **Do fronts of more than some 30,000 compromises matter?** They're assumed not to, since the solver's time should far exceed the package's, which is under 1 ms a request at that size. Larger ones would need an index of the boxes and of the front.

## Rules that always hold
1. No reported solution is matched or beaten on every objective by another.
2. A region shown to be empty is never asked about again.
3. The front is called complete only when no box remains.
4. An answer outside the requested limits is rejected, and changes nothing.
5. No compromise is lost: anything that the solver could find is either matched or beaten by a reported solution, or is still in a box.
6. The next request is always for the largest box.
7. A search ends, whatever the solver answers within the requested limits.
8. The same limits and answers always give the same requests, even after a change to the package, so that saved answers still resume a search.

## Other rules
- The largest box is the one with the most whole-number points, so the units of the objectives and the width of their limits affect the order of the requests, though not the complete front's scores.
- Of several solutions with the same scores, only the first that's found is reported.
- Of two equally large boxes, the one that was made later is asked about first.
- One objective is allowed, and so is none. The first answer then completes the front.
