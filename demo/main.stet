// A team chooses how to get each part of a product, and weighs cost against time and risk.

import tradeoff { Answer, Explorer, Range, Region, Solution }

data Way { name: Str, cost: Int, weeks: Int, risk: Int }

const parts: List<List<Way>> = [
  [
    Way { name: "build the engine", cost: 40, weeks: 12, risk: 3 },
    Way { name: "buy the engine", cost: 90, weeks: 2, risk: 1 },
  ],
  [
    Way { name: "build the app", cost: 30, weeks: 8, risk: 2 },
    Way { name: "outsource the app", cost: 45, weeks: 9, risk: 4 },
    Way { name: "rush the app", cost: 35, weeks: 4, risk: 6 },
  ],
  [
    Way { name: "test it all", cost: 20, weeks: 5, risk: 0 },
    Way { name: "spot-check", cost: 5, weeks: 1, risk: 5 },
  ],
]

// Returns every way to get all the parts.
fn all_plans() -> List<List<Way>> {
  var plans: List<List<Way>> = [[]]
  for ways in parts {
    plans = plans.flat_map(plan => ways.map(way => plan + [way]))
  }

  plans
}

fn solution_for(plan: [Way]) -> Solution<Text> {
  Solution {
    scores: [plan.sum(way => way.cost), plan.sum(way => way.weeks), plan.sum(way => way.risk)],
    plan: plan.map(way => way.name).join(", "),
  }
}

// This stands in for the team's own solver. Lists compare item by item, so the least list of scores
// has the objectives minimized in order.
fn solve(request: Region) -> Answer<Text> {
  allowed = all_plans()
    .map(plan => solution_for(plan))
    .filter(solution => request.contains(solution.scores))
  best = allowed.min_by(solution => solution.scores) else return :none_exists
  :found(best)
}

fn print_progress(explorer: Explorer<Text>) {
  Console.print("cost weeks risk")
  for solution in explorer.front() {
    columns = solution.scores.map(score => "{score}".pad_start(4)).join("  ")
    Console.print("{columns}  {solution.plan}")
  }

  for region in explorer.unexplored() { Console.print("unexplored: {region}") }
}

fn main() {
  cost = Range { low: 0, high: 150 }
  weeks = Range { low: 0, high: 26 }
  risk = Range { low: 0, high: 12 }
  var explorer = Explorer<Text>.new([cost, weeks, risk]), requests = 0
  while explorer.next_request() is some(request) {
    explorer.answer(request, solve(request))
    requests += 1
    if requests == 2 {
      Console.print("After 2 requests:")
      print_progress(explorer)
    }
  }

  Console.print("\nComplete after {requests} requests:")
  print_progress(explorer)
}
