fn plans_after(solutions: [Solution<Text>]) -> List<Text> {
  var front = Front<Text>.new()
  for solution in solutions { front.add(solution) }
  front.solutions.map(solution => solution.plan)
}

fn solution(plan: Str, cost: Int, days: Int) -> Solution<Text> {
  Solution { scores: [cost, days], plan }
}

test "compromises are kept in order of their scores" {
  found = [solution("train", 5, 5), solution("plane", 9, 1), solution("bus", 1, 9)]
  expect plans_after(found) == ["bus", "train", "plane"]
}

test "a solution drops those that it beats, even on a single objective" {
  found = [solution("bus", 1, 9), solution("car", 5, 6), solution("taxi", 6, 5)]
  expect plans_after(found + [solution("train", 5, 5)]) == ["bus", "train"]
}
