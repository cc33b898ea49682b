// Makes every call that the package has, with several kinds of plan. test/plans.sh releases this
// from a project that imports the package. It isn't a .stet file, so that this project's own proofs
// don't come to cover these types.

import team/tradeoff { Answer, Explorer, Range, Solution }

const digits = Range { low: 0, high: 9 }

fn solution<Plan: Owned>(scores: [Int], plan_for: fn() -> Plan) -> Solution<Plan> {
  Solution { scores, plan: plan_for() }
}

fn give<Plan: Owned>(edit explorer: Explorer<Plan>, take answer: Answer<Plan>) {
  request = explorer.next_request() else panic("a box is waiting")
  explorer.answer(request, answer) catch reason { Console.print("{reason}") }
}

fn report<Plan: Owned>(explorer: Explorer<Plan>) {
  front = explorer.front().map(found => found.scores)
  if explorer.unexplored().any(region => front.any(scores => region.contains(scores))) {
    panic("a reported solution is still unexplored")
  }

  aside = explorer.set_aside().map(region => region.volume())
  Console.print(
    "limits {explorer.limits()}, front {front}, unexplored {explorer.unexplored()}, "
      + "points set aside {aside}, complete {explorer.is_complete()}"
  )
}

// Returns a search that has both confirmed and unconfirmed solutions.
fn search<Plan: Owned>(plan_for: fn() -> Plan) -> Explorer<Plan> {
  var explorer = Explorer<Plan>.new([digits, digits])
  give(edit explorer, :found(solution([3], plan_for)))
  give(edit explorer, :gave_up(solution([3], plan_for), [1, 1]))
  give(edit explorer, :gave_up(solution([3, 3], plan_for), [1, 1, 1]))
  give(edit explorer, :gave_up(solution([3, 3], plan_for), [4]))
  give(edit explorer, :gave_up(solution([3, 3], plan_for), [3]))
  report(explorer)

  explorer.retry()
  give(edit explorer, :found(solution([5, 1], plan_for)))
  give(edit explorer, :none_exists)
  report(explorer)

  explorer.widen([digits]) catch reason { Console.print("{reason}") }
  explorer.widen([Range { low: 0, high: 20 }, digits])
  give(edit explorer, :gave_up(solution([15, 0], plan_for), []))
  report(explorer)
  explorer
}

fn search_and_confirm<Plan: Owned + Copy>(plan: Plan) {
  confirmed = search<Plan>(() => plan).confirmed_front()
  Console.print("confirmed {confirmed.map(found => found.scores)}")
}

data Route { note: Text?, distance: F64 }
type Tree = leaf(Int) | branch(List<Tree>)
type Pricing { price_of: fn(Int) -> Int }
unique type Ticket { seat: Int }

fn at_cost(cost: Int) -> Int { cost }

fn main() {
  search_and_confirm<Int>(7)
  search_and_confirm(Route { note: "by the coast", distance: 1.5 })
  search_and_confirm<Tree>(:branch([:leaf(1)]))
  search_and_confirm(Pricing { price_of: at_cost })

  // `confirmed_front` copies its plans, so it can't be called with these.
  _ = search<Ticket>(() => Ticket { seat: 1 })
}
