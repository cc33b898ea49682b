# tradeoff
This Stet package finds the best compromises among several whole-number objectives, such as cost, time and risk. You bring a solver that minimizes one thing at a time, and the package tells it where to search next.

A solution has a score for each objective, and lower is better. One solution *beats* another if it's better on some objective and worse on none, and *matches* it if their scores are the same. A solution that nothing beats is a *compromise*.

A *box* is a range of scores for each objective, such as a cost of 31 to 500 and a time of 0 to 8 hours, and each combination of those scores is a *point*. The package keeps the boxes where compromises might still hide, starting with one for your limits. Each *request* asks your solver about the largest box, and the answers cut the boxes down. The *front* is the solutions that nothing found so far beats, and it's *complete* once no box remains.

## Using it
Add the package to your project with `stet add PATH/TO/THIS/FOLDER team/tradeoff`. For a new project, first run `stet new app tool empty`, and go to app/. Put this in src/main.stet, try it with `stet run`, and ship it with `stet release`, which builds out/main.

```stet
import team/tradeoff { Answer, Explorer, Range, Region, Solution }

// Each trip is scored by its cost and its hours.
const trips: List<Solution<Text>> = [
  Solution { scores: [30, 9], plan: "bus" },
  Solution { scores: [80, 6], plan: "car" },
  Solution { scores: [70, 4], plan: "train" },
  Solution { scores: [200, 1], plan: "plane" },
]

// Your solver goes here. Lists compare item by item, so this minimizes the objectives in order.
fn solve(request: Region) -> Answer<Text> {
  allowed = trips.filter(trip => request.contains(trip.scores))
  best = allowed.min_by(trip => trip.scores) else return :none_exists
  :found(best)
}

fn main() {
  var explorer = Explorer<Text>.new([Range { low: 0, high: 500 }, Range { low: 0, high: 24 }])
  while explorer.next_request() is some(request) { explorer.answer(request, solve(request)) }
  for trip in explorer.front() { Console.print("{trip.plan}: {trip.scores}") }
}
```
It prints:
```text
bus: [30, 9]
train: [70, 4]
plane: [200, 1]
```
The car is left out because the train beats it. For three objectives, see demo/main.stet, which you can run from this folder with `stet run demo/main.stet`.

## What your solver has to do
A request is a `Region`, which is the type of a box. Keep each objective `i` between `request.ranges[i].low` and `request.ranges[i].high`. Both ends are included, and the lower one matters too. Minimize the first objective, hold it at that value, minimize the second, and so on. To maximize something, negate it.

Answer `:found(solution)` or `:none_exists` only when the solver is sure. **The package trusts what you tell it.** A solution that isn't the least, a timeout reported as `:none_exists`, or a false floor can each lose compromises without warning.

If the solver runs out of time, answer `:gave_up(best, floor)`:
- `best` is its best solution so far, or `none`. It joins the front as any find does, and needn't be the least.
- `floor` is what it did prove about the first few objectives, or `[]`. `[40]` says that no solution in the request has a first score below 40. `[40, 7]` also says that none has a first score of 40 and a second below 7. If the solver's bound on an objective is below the request's range, end the floor before that objective.

What's left of that request is *set aside* until you call `retry()`, and the search goes on with the other boxes. Later finds still cut it. When there's no request, some boxes may be set aside, so check `is_complete()`.

## The calls
| Call | What it does |
|-|-|
| `Explorer<Plan>.new(limits)` | Starts a search, with a `Range` for each objective. `Plan` is whatever you want back with each solution's scores. |
| `next_request()` | Returns the largest box that isn't set aside, or none if there's no such box. |
| `answer(request, answer)` | Records the solver's answer, or fails with a `Rejection`. |
| `retry()` | Puts back all the boxes that are set aside. |
| `widen(limits)` | Goes on within wider limits. It fails with a `WideningRejection` unless there's a range for each objective that includes the present one. |
| `limits()` | Returns the present limits. |
| `front()` | Returns the front, in order of its scores. |
| `confirmed_front()` | Returns the part of the front that no point in a box beats. |
| `unexplored()` | Returns all the boxes that remain, largest first. They don't overlap, and a box's `volume()` is its number of points. |
| `set_aside()` | Returns just the boxes that are set aside, largest first. |
| `is_complete()` | Says whether no box remains, set aside or not. |

An answer is rejected if it isn't for the open request, if its solution has the wrong number of scores or one outside the request, if its floor has too many scores or one outside the request, or if `best` is ruled out by its own floor. The rejection gives the first of these that applies. A rejected call changes nothing.

A retry or a widening can replace the open request. So if your solver is still at work, give its answer first.

A `Range` is checked at run time, and panics where it's built or changed if its `low` is above its `high`.

## Stopping early
You can stop after any answer, but **`confirmed_front()` can be nearly empty until the very end,** since one small box can keep many solutions unconfirmed. The benchmark's search with three objectives takes 38,901 requests. After 35,010 requests, or nine tenths, `front()` has all 10,000 compromises, and only 47 of them are confirmed.

So don't discard the unconfirmed ones. "What's proved" says how far you can rely on them. But on a problem with many beaten solutions, most of `front()` can turn out to be beaten, and only going on with the search shows which.

## Raising the budget
You can widen the limits at any time, at either end, and keep all that's known. The added room becomes new boxes, less what the front already matches or beats. So a front that was complete or confirmed may no longer be. What's set aside stays so. Put this in place of the `main` above, to start with a budget of 100 and then raise it to 500:
```stet
fn finish(edit explorer: Explorer<Text>) {
  while explorer.next_request() is some(request) { explorer.answer(request, solve(request)) }
  plans = explorer.front().map(trip => trip.plan)
  Console.print("up to {explorer.limits()[0].high}: {plans.join(", ")}")
}

fn main() {
  hours = Range { low: 0, high: 24 }
  var explorer = Explorer<Text>.new([Range { low: 0, high: 100 }, hours])
  finish(edit explorer)

  explorer.widen([Range { low: 0, high: 500 }, hours])
  finish(edit explorer)
}
```
It prints:
```text
up to 100: bus, train
up to 500: bus, train, plane
```
Widening can cost more than starting again, so read "What it costs" first.

## Saving and resuming
The same first limits and the same steps always lead to the same requests. So to resume a search, save each answer with its request, and each retry and widening, and give them to a new explorer in order.

This whole src/main.stet saves each step, so that if it's stopped, the next run goes on from the same place. It doubles the solver's time at each retry, and a resumed search keeps that longer time.
```stet
import io
import json { Json }
import team/tradeoff { Answer, Explorer, Range, Region, Solution }

const trips: List<Solution<Text>> = [
  Solution { scores: [30, 9], plan: "bus" },
  Solution { scores: [80, 6], plan: "car" },
  Solution { scores: [70, 4], plan: "train" },
  Solution { scores: [200, 1], plan: "plane" },
]

// Your solver goes here, and gives up when its time runs out. This one pretends to need 15 seconds.
fn solve(request: Region, time_limit: Duration) -> Answer<Text> {
  if time_limit < 15s { return :gave_up(none, []) }
  allowed = trips.filter(trip => request.contains(trip.scores))
  best = allowed.min_by(trip => trip.scores) else return :none_exists
  :found(best)
}

type Step = answered(Region, Answer<Text>) | retried | widened(List<Range>)
Step is Json

const file: Path = "steps.json"

// A file that doesn't read back has to stop the run, or the next save would overwrite it.
fn saved_steps() -> List<Step> {
  if not io.exists(file) { return [] }
  json.decode<List<Step>>(io.read(file))
}

type Search { explorer: Explorer<Text>, time_limit: Duration }

fn Search.apply(edit self, step: Step) {
  match step {
    :answered(request, answer) => @explorer.answer(request, answer)
    :retried => {
      @explorer.retry()
      @time_limit *= 2
    }
    :widened(limits) => @explorer.widen(limits)
  }
}

fn main() {
  // For a new search, make these the same.
  first_limits = [Range { low: 0, high: 100 }, Range { low: 0, high: 24 }]
  limits = [Range { low: 0, high: 100 }, Range { low: 0, high: 24 }]
  var search = Search { explorer: Explorer.new(first_limits), time_limit: 10s }
  var steps = saved_steps()
  for step in steps { search.apply(step) }

  while search.explorer.limits() != limits or not search.explorer.is_complete() {
    step: Step = if search.explorer.limits() != limits {
      :widened(limits)
    } else if search.explorer.next_request() is some(request) {
      :answered(request, solve(request, search.time_limit))
    } else {
      :retried
    }

    search.apply(step)  // This comes first, so that a rejected step isn't saved.
    steps.push(step)
    io.save(file, json.encode(steps))
  }

  for trip in search.explorer.front() { Console.print("{trip.plan}: {trip.scores}") }
}
```
Run it and ship it with these commands:
```sh
stet needs --fix  # Adds permission to write the file to package.stet.
stet run
stet accept       # Records any types that are saved as bytes. Commit saved/ if it's made.
stet release
```
It prints:
```text
bus: [30, 9]
train: [70, 4]
```
If the saved file doesn't read back, the program fails, and leaves the file as it was. The loop only ends once the solver has had long enough for every box. It rewrites the whole file at each step, so for many thousands of quick requests, save less often.

### Raising the budget between runs
Keep the file and `first_limits`, and change just `limits`. The next run widens the saved search, and finds the plane too.
```diff
-  limits = [Range { low: 0, high: 100 }, Range { low: 0, high: 24 }]
+  limits = [Range { low: 0, high: 500 }, Range { low: 0, high: 24 }]
```
To start again instead, move the file away, and give both the new limits.

### Saving bytes in place of JSON
Change these lines, and use the same commands.
```diff
-import json { Json }
+import bytes { Bytes }

-Step is Json
+Step is Bytes

-const file: Path = "steps.json"
+const file: Path = "steps.bin"
+data UnreadableSteps {}

-  json.decode<List<Step>>(io.read(file))
+  bytes.try_decode<List<Step>>(io.read(file)) else fail UnreadableSteps {}

-    io.save(file, json.encode(steps))
+    io.save(file, bytes.encode(steps))
```

## What it costs
If the solver never gives up and you never widen, two objectives take at most one request for each compromise, and one more. Beyond that, **the tables here are examples, and not bounds.** Your problem can take many times the requests of another with as many objectives and compromises.

These figures are from bench/main.stet, where the scores are random and every solution is a compromise. The times leave out the solver's, and grow faster than the front: three objectives with 30,000 compromises take about 40 s.

| Objectives | Compromises | Requests | Time in the package |
|-:|-:|-:|-:|
| 2 | 10,000 | 10,001 | 0.01 s |
| 3 | 10,000 | 38,901 | 4 s |
| 4 | 1,000 | 20,209 | 0.4 s |
| 5 | 300 | 35,562 | 0.3 s |
| 6 | 100 | 36,859 | 0.2 s |
| 8 | 60 | 173,498 | 0.9 s |

Widening can take fewer requests than starting again, as it does on four of these problems when the first objective's upper end goes from 900,000 to 1,000,000 in one step, once the front is complete:

| Objectives | Compromises | Requests after widening | Starting again |
|-:|-:|-:|-:|
| 2 | 10,000 | 994 | 10,001 |
| 4 | 1,000 | 2,073 | 20,209 |
| 5 | 300 | 4,272 | 35,562 |
| 8 | 60 | 34,296 | 173,498 |

### When it costs far more
- **The front is regular.** With three or more objectives, compromises that are evenly spaced along lines can take requests that grow with the square of their number. The package's own time grows faster still.
- **Many solutions are beaten.** The solver may be asked to find them before the one that beats them. That happens with three or more objectives, and with two after a widening, even one that comes before any answer.
- **You widen a regular front, or one with many objectives.** Even raising one limit by 1 can take more requests than starting again, and on a regular front, far more. With 2,000 compromises below, the `widen` call alone can take 10 s.
- **You widen in many steps, or move many ends.** Each end adds boxes each time that it moves, which costs time and memory too. With forty objectives below, the one `widen` call can take 12 s.

These searches are from bench/costly.stet. After a widening, only the further requests are counted.

| Search | Compromises | Requests | Done another way | Requests then |
|-|-:|-:|-|-:|
| Three objectives, a front of two lines | 1,000 | 65,387 | Swapping the last two objectives | 2,926 |
| The same, twice as large | 2,000 | 255,776 | Swapping the last two objectives | 5,854 |
| Three objectives, 10,000 beaten solutions | 2 | 10,004 | | |
| Two objectives, 10,000 beaten solutions, widened before any answer | 1 | 7,455 | Starting with the wider limits | 1 |
| Five objectives, a front of two lines, one limit raised by 1 | 200 | 10,560 | Starting again | 2,757 |
| The same, ten times as large | 2,000 | 1,005,600 | Starting again | 27,777 |
| Five objectives, random, 900,000 raised to 1,000,000 in 100 steps | 300 | 89,595 | Widening in one step | 4,272 |
| Forty objectives, every upper end raised by 1 | 4 | 979,335 | Starting again | 30,133 |

### What you can do about it
- **Try the objectives in another order,** on a small version of your problem if you can. The compromises are the same, but it's a new search, so your solver has to minimize in that order, and saved steps don't carry over.
- **Widen once, and not in many steps.** If you know the limits that you'll need, start with them.
- **Count the boxes after widening,** with `unexplored().size`, before you spend solver time. If there are more boxes than the search has taken requests, starting again may be cheaper. It's only a guide, since a box with solutions in it can take many requests.

## What's proved
These promises hold whatever the solver answers, and whenever you retry or widen:
- **No reported solution is matched or beaten by another.**
- **Your solver is never asked again about a point that it has shown to be empty,** nor, before a retry, about one that's set aside. An answer shows the request's points to be empty if they come before its `:found` solution or its floor, and `:none_exists` shows that of them all.
- **The requests run out between retries.** A search accepts at most as many answers as its latest limits have points. That's a huge number, so it doesn't show that a search ends soon.
- **No call panics or runs forever,** in any state of the search, unless the program runs out of memory or stack. That covers the table under "The calls".

These hold too if all that the solver says is true, and your problem has the same solutions from start to finish. They speak of the solutions within the present limits.
- **No compromise is lost.** Wherever you stop, each solution is either matched or beaten by a reported one, or is still in a box.
- **A complete front has exactly the scores of the compromises.**
- **Every reported solution is real, and nothing beats a confirmed one.** Any solution that beats an unconfirmed one is still in a box.

Each call is also proved to do what that table says, and to reject just what it should, for the right reason. The claims in tradeoff.stet have the details, and the laws about whole searches are in proved.stet.

The proofs cover any number of objectives and any scores. They're checked for plans that are an Int, a Text, or a record that holds a list and a map. The package only moves and copies a plan, but other types aren't proved. The proofs assume the claims of Stet's `big` and standard libraries.

## What's only tested
- **The number of requests is only tested.** That covers the limit for two objectives and each count on this page. No test says how costly a search can get.
- **Speed is only tested, and loosely.** The times on this page aren't checked. Four of the benchmark's searches have limits of 10 or 20 s, and on random problems an answer's time has to grow no faster than the number of boxes.
- **Resuming a saved search is only tested,** since no proof says how the space is split into boxes, or which of two equally large ones comes first. The tests hold the requests to those of 170 recorded searches, and read back JSON and bytes that earlier versions saved.
- **Releasing a program that imports the package is only tested.** The tests run and release the demo, every program on this page, and one that makes every call with five types of plan. They also cut the saving loop's file short at every length.
- **A few details are only tested.** They're the order of `confirmed_front()` before the search is complete, and the text of a range, a region or a rejection.

The tests also compare whole searches with a plain model after every step, using solvers that are right, that are wrong, and that give up.
