# tradeoff
A Stet package that maps the best compromises among several whole-number objectives, such as cost, time and risk, using your own solver, which minimizes one thing at a time. It keeps the unexplored space as a set of boxes, and asks the solver about the largest first. Out come the unbeaten compromises (the Pareto front) and the boxes where others might still hide.

## Using it
Add it to your project with `stet add PATH/TO/THIS/FOLDER team/tradeoff`.

```stet
import team/tradeoff { Answer, Explorer, Range, Region, Solution }

// Each trip is scored by its cost and its hours.
const trips: List<Solution<Text>> = [
  Solution { scores: [30, 9], plan: "bus" },
  Solution { scores: [80, 6], plan: "car" },
  Solution { scores: [70, 4], plan: "train" },
  Solution { scores: [200, 1], plan: "plane" },
]

// Your solver goes here. Lists compare item by item, so this minimizes the objectives in order.
fn solve(request: Region) -> Answer<Text> {
  allowed = trips.filter(trip => request.contains(trip.scores))
  best = allowed.min_by(trip => trip.scores) else return :none_exists
  :found(best)
}

fn main() {
  var explorer = Explorer<Text>.new([Range { low: 0, high: 500 }, Range { low: 0, high: 24 }])
  while explorer.next_request() is some(request) { explorer.answer(request, solve(request)) }
  for trip in explorer.front() { Console.print("{trip.plan}: {trip.scores}") }
}
```
It prints:
```text
bus: [30, 9]
train: [70, 4]
plane: [200, 1]
```
demo/main.stet has three objectives, and shows a search partway through. Build it with `stet build demo/main.stet -o tmp/demo`, and run `tmp/demo`.

| Call | What it does |
|-|-|
| `Explorer<Plan>.new(limits)` | Starts a search, with a `Range` for each objective. `Plan` is whatever you want back with each solution's scores. |
| `next_request()` | Returns the `Region` to search, or none if the front is complete. It stays the same until an answer is accepted. |
| `answer(request, answer)` | Takes `:found(solution)` or `:none_exists`. It fails with a `Rejection` if the request isn't the open one, the number of scores is wrong, or a score is outside the request. |
| `front()` | Returns the solutions that nothing found so far beats, in order of their scores. |
| `confirmed_front()` | Returns those of them that no later find can beat either. |
| `unexplored()` | Returns the boxes that remain, largest first. A box's `volume()` is its number of points. |
| `is_complete()` | Says whether no box remains. |

You can stop after any answer, and read what's known so far. To resume later, give a new explorer the same limits, and then the same requests and answers in order. You can save them in a record of your own, such as `data Reply is Json, Bytes { request: Region, answer: Answer<Text> }`.

## What your solver has to do
- Keep each objective `i` between `request.ranges[i].low` and `request.ranges[i].high`. Both ends are included, and the lower one matters too.
- Minimize the first objective, hold it at that value, minimize the second, and so on. To maximize something, negate it.
- Answer only when it's sure. The package can't tell that a solution isn't the least, or that `:none_exists` was really a timeout, and either can lose compromises. If the solver gives up, don't answer, and the request stays open. No other box is offered until it's answered.

## What it costs
Two objectives take at most one request for each compromise, and one more. With more objectives, the requests grow quickly. These figures are from bench/main.stet, where every solution is a compromise, and leave out the solver's time.

| Objectives | Compromises | Requests | Time in the package |
|-:|-:|-:|-:|
| 2 | 10,000 | 10,001 | 0.1 s |
| 3 | 10,000 | 38,901 | 4 s |
| 4 | 1,000 | 20,209 | 0.4 s |
| 5 | 300 | 35,562 | 0.3 s |
| 6 | 100 | 36,859 | 0.2 s |
| 8 | 60 | 173,498 | 0.9 s |

With three or more objectives, beaten solutions cost requests too, so a small front doesn't mean a short search. While the solution that beats them waits in a small box, the solver may be asked to find thousands of them in larger ones. If you stop early, most of `front()` can be such solutions, so rely on `confirmed_front()`.

Each find is compared with every box and every reported solution, so the package's time grows with the square of the finds. Three objectives with 30,000 compromises take about 40 s.

## What's proved
Whatever the solver answers:
- No reported solution is matched or beaten on every objective by another reported one, and each is reported just as it was given. `front()` is in order of the scores.
- No request has even one point that an earlier answer showed to be empty.
- The front is called complete exactly when no box remains.
- An answer is accepted exactly when it's for the open request and within its limits. A rejected one changes nothing, and the rejection gives the first thing that's wrong: the request, then the number of scores, then each score in turn.
- The boxes never overlap, and hold exactly the points that no answer has ruled out. Each has at least one point. `unexplored()` lists them largest first, and the first of them is the request.
- `confirmed_front()` has exactly the reported solutions that no point in a box matches or beats.
- A search ends: it accepts at most as many answers as its limits have points. Real searches take far fewer, which is only tested.
- None of the calls in the table under "Using it" panics or runs forever, unless the program runs out of memory or stack.

If the solver's answers are right:
- Wherever you stop, each solution within the limits is either matched or beaten by a reported one, or is in one of the boxes.
- No solution within the limits beats a confirmed one.
- A complete front has exactly the unbeaten scores within the limits.

The proofs cover any number of objectives and any scores. They're checked for three types of plan: Int, Text, and a record that holds a list and a map. The package only moves and copies a plan, but other types aren't proved. The proofs assume the claims of Stet's `big` and standard libraries. The laws about whole searches are in proved.stet.

## What's only tested
- **How many requests a search takes.** That's the limit for two objectives and the counts in the table above, but not its times.
- **That an answer's time grows no faster than the number of boxes,** for four to forty objectives.
- **That saved answers resume a search.** No proof says how the space is split into boxes, or which of two equally large ones is asked about first. replay.tests holds those to a saved search, and to the recorded requests of 70 longer ones. saving.tests reads them back from JSON and from bytes.
- **The order of `confirmed_front()`** before the search is complete, and **the text** of a range, a region or a rejection.

The tests also compare whole searches with a plain model after every answer. They use a solver that's right, for up to five objectives, and solvers whose answers aren't the least, for up to six.

## What's checked at run time
A `Range` whose `low` is above its `high` is a caller's mistake, and panics where the range is built or changed.
