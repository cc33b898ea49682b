fn plans_after(solutions: [Solution<Text>]) -> List<Text> {
  var front = Front<Text>.new()
  for solution in solutions { front.add(solution) }
  front.solutions.map(solution => solution.plan)
}

fn trip(plan: Str, cost: Int, days: Int) -> Solution<Text> {
  Solution { scores: [cost, days], plan }
}

test "compromises are kept in order of their scores" {
  found = [trip("train", 5, 5), trip("plane", 9, 1), trip("bus", 1, 9)]
  expect plans_after(found) == ["bus", "train", "plane"]
}

test "a solution drops those that it beats, even on a single objective" {
  found = [trip("bus", 1, 9), trip("car", 5, 6), trip("taxi", 6, 5)]
  expect plans_after(found + [trip("train", 5, 5)]) == ["bus", "train"]
}
