# Reviews

## 2027-01-07, at 990abc9
No wrong front, lost compromise or panic was found. Both bugs are about what a search costs.

### Bugs
**1. A regular front with three objectives takes minutes, and a hundred times the requests.**
- Input: limits of 0 to `10n` on three objectives, and the right solver in bench/problems.stet. For each `i` in `0..n`, the solutions are `[6i, 9n - 7i, 4n + 4i]` and `[3i, 2n + 2i, 9n - 2i]`, as from two linear options that come in whole units. All `2n` are compromises. There's no giving up or widening.
- Right answer: a few requests for each compromise, and seconds. README.md gives 38,901 requests and 4 s for 10,000 compromises, and says that the time grows with the square of the finds. The only extra cost that it warns of is beaten solutions, and there are none here. NOTES.md only excuses fronts of over 30,000.
- What it did: the front was right, but the requests grew with the square of the finds, and the package's own time with about the cube. The last column is the same problem with its last two objectives swapped.

  | Compromises | Requests | Time in the package | Swapped |
  |-:|-:|-:|-|
  | 1,000 | 65,387 | 0.6 s | 2,926 requests, 0.01 s |
  | 2,000 | 255,776 | 8 s | 5,854 requests, 0.04 s |
  | 5,000 | 1,576,953 | 144 s | 14,642 requests, 0.25 s |
  | 10,000 | | stopped after 570 s, at 770 MB | |

- Looser limits change nothing. Adding 1 to either option's first score takes the 2,000 down to 6,276 requests. It isn't a single case: of 4,000 random fronts made of two to four evenly spaced lines, 87 took over 10 requests for each compromise.

**2. Raising one limit a little can take more requests than starting again** (minor).
- Input: `compromises(14, 10)` and `limits(14)` from bench/problems.stet, but with objective 9's upper end at 900,000 (objectives count from 0). Finish the search, widen that end to 1,000,000, and finish again.
- Right answer: README.md says "Raising one limit a little takes far fewer requests than starting again", and only warns about moving many ends.
- What it did: 27,413 requests after widening, against 20,627 for starting again. With `compromises(20, 7)` and objective 10, it's 44,555 against 38,402. With eight objectives it happened once in 302 random problems, and with three to six, never in 1,198.

### For the owner to decide
- **May a cure for bug 1 change the requests?** Fewer requests means different ones, and rule 8 in NOTES.md forbids that, so that saved searches still resume.

README.md already names these gaps. Each was tried, and could hurt a user:
- **Moving many ends is costly.** With `compromises(40, 4)`, raising every upper end by 1 took 979,335 more requests and found nothing, where starting again takes about 30,000. The `widen` call itself took 12 s, and the run peaked at 1.5 GB. README.md warns of the requests, but not of the time or the memory.
- **A small front can take many requests.** With the compromises `[0, 1, 100000]` and `[1, 0, 0]`, and the beaten `[2 + i, 10001 - i, 50000]` for `i` in `0..10000`, the search takes 9,904 requests.
- **The solver is trusted.** Within 0 to 9 on two objectives, answering `:found` with `[5, 5]` when `[1, 1]` exists gives a complete front of just `[5, 5]`, with no warning.

### What else was tried, from a project that imports the package
- 20,000 random searches against brute force, with none to six objectives, many ties, scores at both ends of Int, giving up with solutions and floors, and retries and widenings at any time. Every step was also replayed from JSON and from bytes. All agreed.
- README.md's three programs. The saving loop, stopped after every step, wrote the same file as one whole run, and it refused a file that was cut short.
- Saved ranges that are backwards, incomplete, fractional or too large, which are refused. Plans that are optional, hold infinite floats or can't be copied.
- Requests and time for flat, round, tied and mostly beaten fronts, a knapsack, the widest limits, up to 30,000 compromises and up to forty objectives, with widening at either end and solvers that give up often.

## 2027-01-07, a second review, at c870806
This one looked where the first didn't. The first one's bugs still stand, since no code has changed. Again, no wrong front, lost compromise or panic was found.

### Bugs
**1. A program that uses the package can't be released.**
- Input: make a project with `stet new app tool`, and empty its src/ and test/. Add the package with `stet add` as README.md says, put README.md's first program in src/main.stet, and run `stet release`.
- Right answer: it builds out/main. SPEC.md asks for "a package that other programs import", and a release is how a Stet program ships. The same program is released if its line that calls `answer` is removed.
- What it did: it built nothing, and printed this, with "Its author needs to fix it" after each error:
  ```text
  deps/team.tradeoff/tradeoff.stet:242:37: error: unproved: This range may be out of bounds, and `must only panic explicitly` covers it.
  deps/team.tradeoff/tradeoff.stet:252:5: error: unproved: This call may not satisfy a `require` clause, and `must only panic explicitly` covers it.
  ```
- It's the same with Int plans, with the demo, and with the loop that saves its steps. `--thorough`, `--fresh` and running `stet prove deps` first don't help. It isn't new: b3aa007, before a solver could give up, is refused too.
- It only shows when a user ships. In their project, `stet run`, `build` and `prove` pass. In this one, so do `stet release` and `stet release demo/main.stet`.

**2. Raising one limit by 1 can take minutes, and ninety times the requests of starting again.**
- Input: limits of `-100n` to `100n` on five objectives, and the right solver in bench/problems.stet. For each `i` in `0..n`, the solutions are `[7n - 4i, 4n - 3i, 7n + i, 8n + i, -26n + 5i]` and `[4i, n + 5i, n - 2i, -4i, -2n - 3i]`. All `2n` are compromises. Finish the search, raise objective 0's upper end by 1, and finish again.
- Right answer: a quick `widen`, and no more requests than starting again. README.md says "Raising one limit a little takes far fewer requests than starting again", and only warns of moving many ends, with eight or more objectives.
- What it did: the front was right, and nothing new was found, but the requests grew with the square of the front. The last run peaked at 1.4 GB.

  | Compromises | The one `widen` call | Requests after it | Starting again |
  |-:|-:|-:|-|
  | 200 | 0.02 s | 10,560 | 2,757 requests, 0.01 s |
  | 1,000 | 0.6 s | 252,800 | 13,877 requests, 0.2 s |
  | 2,000 | 7 s | 1,005,600 | 27,777 requests, 0.6 s |
  | 5,000 | 125 s | 6,264,000 | 69,477 requests, 4 s |

- The first review's bug 2 is against the same sentence, but was a third more requests, with 14 objectives. Unlike its bug 1, this front is cheap to search. Such fronts are rare: widening left over twice as many boxes as the search took requests for 4 of 500 random ones made of lines with five objectives, and for none of 1,300 with three or four. Those whose first search was already long were skipped.

**3. README.md's way to save the steps as bytes doesn't compile** (minor).
- Input: the loop under "When the solver runs out of time", changed as its comment says: "write `is Bytes`, and use `bytes` in place of `json`".
- Right answer: a loop that saves and resumes, as the JSON one does.
- What it did: ``unknown-name: `bytes` has no `decode` ``. The user is left to decide what to do with a file that doesn't read back, which the loop would overwrite if they went on.

### For the owner to decide
- **May a cure for bug 2 change the requests?** As with the first review's bug 1, rule 8 in NOTES.md forbids it.

README.md or NOTES.md names or hints at these gaps. Each was tried, and could hurt a user:
- **Stopping early confirms almost nothing, with three or more objectives.** README.md says to rely on `confirmed_front()` then. After 90% of the benchmark's requests, every compromise has been found, but 47 of 10,000 are confirmed with three objectives, and 9 of 300 with five. After 99%, it's 332 and 47.
- **Many small widenings cost far more than one.** Finish `compromises(5, 300)` with a first range of up to 900,000, and raise that to 1,000,000 in equal steps, as a slider would, with no answer in between. One step leaves 4,272 requests, 100 leave 89,595, and 1,000 leave 864,886, after 66 s in `widen`. Starting again takes 35,562. Finishing after each step takes more still, and passes starting again by 25 steps.
- **After a widening, two objectives pay for beaten solutions too.** README.md only warns of that for three or more. Take the compromise `[50000, 0]`, and the beaten `[100001 + i, 10000 - i]` for `i` in `0..10000`. Within 0 to 500,000 and 0 to 10,000, the search takes 1 request. Starting at 100,000 and widening before any answer, as README.md's saving loop does on its first run, takes 7,455.
- **A widening can waste the solver's work.** In README.md's example, take the first request, raise the budget to 500, and then answer with the bus. That's rejected, though it's true and its box is still unexplored.

### What else was tried
- Rule 8, on 3,000 random problems with two to seven objectives and many ties. The requests were the same as at 46b39b7, b3aa007 and 8865c3d. With giving up, floors and retries, they were the same as at 8865c3d, and the same in a JavaScript build.
- Seven kinds of solver that give up on most requests that have a solution, with good or bad solutions and with floors, on up to 10,000 compromises. Each front was right, and took under a second.
- A saved search of 173,498 steps, which read back from 49 MB of JSON and 14 MB of bytes.
- The time that `confirmed_front()` takes partway through searches of up to 30,000 compromises, which was at most 15 ms.
- Doubling the saving loop's time limit 200 times, which doesn't overflow.
