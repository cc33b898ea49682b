# Reviews

## 2027-01-07, at 990abc9
No wrong front, lost compromise or panic was found. Both bugs are about what a search costs.

### Bugs
**1. A regular front with three objectives takes minutes, and a hundred times the requests.**
- Input: limits of 0 to `10n` on three objectives, and the right solver in bench/problems.stet. For each `i` in `0..n`, the solutions are `[6i, 9n - 7i, 4n + 4i]` and `[3i, 2n + 2i, 9n - 2i]`, as from two linear options that come in whole units. All `2n` are compromises. There's no giving up or widening.
- Right answer: a few requests for each compromise, and seconds. README.md gives 38,901 requests and 4 s for 10,000 compromises, and says that the time grows with the square of the finds. The only extra cost that it warns of is beaten solutions, and there are none here. NOTES.md only excuses fronts of over 30,000.
- What it did: the front was right, but the requests grew with the square of the finds, and the package's own time with about the cube. The last column is the same problem with its last two objectives swapped.

  | Compromises | Requests | Time in the package | Swapped |
  |-:|-:|-:|-|
  | 1,000 | 65,387 | 0.6 s | 2,926 requests, 0.01 s |
  | 2,000 | 255,776 | 8 s | 5,854 requests, 0.04 s |
  | 5,000 | 1,576,953 | 144 s | 14,642 requests, 0.25 s |
  | 10,000 | | stopped after 570 s, at 770 MB | |

- Looser limits change nothing. Adding 1 to either option's first score takes the 2,000 down to 6,276 requests. It isn't a single case: of 4,000 random fronts made of two to four evenly spaced lines, 87 took over 10 requests for each compromise.

**2. Raising one limit a little can take more requests than starting again** (minor).
- Input: `compromises(14, 10)` and `limits(14)` from bench/problems.stet, but with objective 9's upper end at 900,000 (objectives count from 0). Finish the search, widen that end to 1,000,000, and finish again.
- Right answer: README.md says "Raising one limit a little takes far fewer requests than starting again", and only warns about moving many ends.
- What it did: 27,413 requests after widening, against 20,627 for starting again. With `compromises(20, 7)` and objective 10, it's 44,555 against 38,402. With eight objectives it happened once in 302 random problems, and with three to six, never in 1,198.

### For the owner to decide
- **May a cure for bug 1 change the requests?** Fewer requests means different ones, and rule 8 in NOTES.md forbids that, so that saved searches still resume.

README.md already names these gaps. Each was tried, and could hurt a user:
- **Moving many ends is costly.** With `compromises(40, 4)`, raising every upper end by 1 took 979,335 more requests and found nothing, where starting again takes about 30,000. The `widen` call itself took 12 s, and the run peaked at 1.5 GB. README.md warns of the requests, but not of the time or the memory.
- **A small front can take many requests.** With the compromises `[0, 1, 100000]` and `[1, 0, 0]`, and the beaten `[2 + i, 10001 - i, 50000]` for `i` in `0..10000`, the search takes 9,904 requests.
- **The solver is trusted.** Within 0 to 9 on two objectives, answering `:found` with `[5, 5]` when `[1, 1]` exists gives a complete front of just `[5, 5]`, with no warning.

### What else was tried, from a project that imports the package
- 20,000 random searches against brute force, with none to six objectives, many ties, scores at both ends of Int, giving up with solutions and floors, and retries and widenings at any time. Every step was also replayed from JSON and from bytes. All agreed.
- README.md's three programs. The saving loop, stopped after every step, wrote the same file as one whole run, and it refused a file that was cut short.
- Saved ranges that are backwards, incomplete, fractional or too large, which are refused. Plans that are optional, hold infinite floats or can't be copied.
- Requests and time for flat, round, tied and mostly beaten fronts, a knapsack, the widest limits, up to 30,000 compromises and up to forty objectives, with widening at either end and solvers that give up often.
