# Notes

## Open questions
None.

## Rules that always hold
1. No reported solution is matched or beaten on every objective by another. "Unbeaten" means by what's been found so far, so a solution leaves the front when a later find beats it.
2. A region shown to be empty is never asked about again, not even one point of it. That includes what a least solution or a floor shows to be empty.
3. The front is called complete only when no box remains. A box that's set aside still remains.
4. An answer outside the requested limits is rejected, and changes nothing. So is giving up with a floor that has too many scores or one outside the request, or with a solution that comes before its floor.
5. No compromise is lost, even by giving up: if all that the solver says is true, each solution within the limits is either matched or beaten by a reported one, or is still in a box. Giving up shows nothing to be empty but the request's points that come before the floor.
6. The next request is always for the largest box that isn't set aside.
7. Between retries the requests run out, whatever the solver answers.
8. The same limits, answers and retries always give the same requests, even after a change to the package, so that saved ones still read back and resume a search.
9. No point that's set aside is asked about before a retry. What a later find leaves of such a box stays set aside.
10. A search in which the solver never gives up pays nothing for that option, in requests or in time.

## Other rules
- The largest box is the one with the most whole-number points, so the units of the objectives and the width of their limits affect the order of the requests, though not the complete front's scores.
- Of several solutions with the same scores, only the first that's found is reported.
- Of two equally large boxes, the one that was made later is asked about first.
- A retry puts boxes back as they are, ahead of any others of their size. Of two such boxes, the one that has been set aside for longer comes first, counting from when it was last cut. The unexplored boxes are listed in that order even before the retry.
- One objective is allowed, and so is none. The first answer that doesn't give up then completes the front.
- Fronts of more than some 30,000 compromises needn't be fast.
