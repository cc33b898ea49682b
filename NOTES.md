# Notes

## Open questions
None.

## Rules that always hold
1. No reported solution is matched or beaten on every objective by another, so a solution leaves the front when a later find beats it.
2. A region shown to be empty is never asked about again, not even one point of it. That includes what a least solution or a floor shows to be empty.
3. No compromise is lost, even by giving up or widening. If all that the solver says is true, each solution within the present limits is either matched or beaten by a reported one, or is still in a box. The front is called complete only when no box remains, set aside or not.
4. An answer is rejected, and changes nothing, if its solution or its floor is outside the request, or its solution comes before its floor.
5. The next request is always for the largest box that isn't set aside. What's left of a request that was given up on stays set aside until a retry, whatever is found or widened in between.
6. Between retries the requests run out, whatever the solver answers, unless the caller keeps widening the limits.
7. The limits only grow: a widening that would leave out any point is rejected. Neither that nor giving the present limits again changes anything. Widening keeps the front and sets nothing aside, but it can take away "complete" and "confirmed", which speak of the present limits.
8. The same first limits, answers, retries and widenings always give the same requests, even after a change to the package, so that saved ones still read back and resume a search. The owner has decided that this outranks cost, since a saved search holds hours of a solver's work. So no cure for a costly search or widening may change the requests, and there's to be no second way to search.
9. A program that imports the package can be released, whatever its type of plan, and then gives the same answers as before its release.

## Other rules
- The largest box is the one with the most whole-number points, so the units of the objectives and the width of their limits affect the order and the number of the requests, though not the complete front's scores.
- Of several solutions with the same scores, only the first that's found is reported.
- Of two equally large boxes, the one that was made later is asked about first.
- A retry puts boxes back as they are, ahead of any others of their size. Of two such boxes, the one that has been set aside for longer comes first, counting from when it was last cut. The unexplored boxes are listed in that order even before the retry.
- A widening makes new boxes for the room that it adds, and leaves the others as they are. So the open request stays open, unless a new box is at least as large, and a complete front stays so if it matches or beats all the added room.
- A rejected widening gives the wrong number of ranges, or else names the first objective whose range is too narrow.
- One objective is allowed, and so is none. The first answer that doesn't give up then completes the front, until the limits are widened.
- No size of front is promised to be fast. A regular one of a few thousand compromises can take minutes in the package, and so can one widening of it. Random ones of more than some 30,000 needn't be fast either.
