// Whole searches, with solvers that are right and solvers that aren't, compared with a plain model.

import random
import ./helpers {
  SmallBox, SmallPoint, box, box_around, is_no_worse, is_within, points_of, points_of_all,
  scores_of, solution,
}
import ./solver { conflicting_points, finish, right_answer, solutions_at }
import ./tradeoff { Answer, Explorer, Region, Solution }

// The front by its definition.
fn plain_front(feasible: [List<Int>]) -> List<List<Int>> {
  var front = feasible
    .filter(scores => not feasible.any(other => other != scores and is_no_worse(other, scores)))
    .sorted()
  front.dedup()
  front
}

// An explorer, beside a model of it: the limits, the points that nothing is known about, those of
// them that are set aside, and every solution that it was given.
type Search {
  explorer: Explorer<Text>,
  limits: Region,
  unknown: List<List<Int>>,
  aside: List<List<Int>> = [],
  seen: List<Solution<Text>> = [],
}

fn Search.new(limits: Region) -> Search {
  search = Search { explorer: Explorer.new(limits.ranges), limits, unknown: points_of(limits) }
  search.compare()
  search
}

// Gives both of them an answer that's within the open request, and compares them.
fn Search.answer(edit self, request: Region, answer: Answer<Text>) {
  asked = points_of(request)
  expect not @explorer.is_complete() and asked.all(point => @unknown.has(point))
  expect not asked.any(point => @aside.has(point))

  waiting_before = @unknown.size - @aside.size
  @explorer.answer(request, answer)
  match answer {
    :found(solution) => {
      @unknown.retain(point => not (asked.has(point) and point < solution.scores))
      @see(solution)
    }
    :none_exists => @unknown.retain(point => not asked.has(point))
    :gave_up(best, floor) => {
      @unknown.retain(point => not (asked.has(point) and point[..floor.size] < floor))
      @aside.extend(asked)
      if best is some(solution) { @see(solution) }
    }
  }

  @aside = @unknown.filter(point => @aside.has(point))
  expect @unknown.size - @aside.size < waiting_before
  @compare()
}

fn Search.see(edit self, solution: Solution<Text>) {
  @unknown.retain(point => not is_no_worse(solution.scores, point))
  @seen.push(solution)
}

fn Search.retry(edit self) {
  boxes = @explorer.unexplored()
  @explorer.retry()
  @aside.clear()
  expect @explorer.unexplored() == boxes
  @compare()
}

// Gives both of them new limits, which have to be rejected if they leave out any point.
fn Search.widen(edit self, limits: Region) {
  (before, after) = (points_of(@limits), points_of(limits))
  if before.all(point => after.has(point)) {
    @explorer.widen(limits.ranges)
    added = after.filter(point => {
      not before.has(point) and not @seen.any(solution => is_no_worse(solution.scores, point))
    })

    @unknown = (@unknown + added).sorted()
    @limits = limits
  } else {
    expect @explorer.widen(limits.ranges) fails :range_too_narrow(_, _)
  }

  @compare()
}

fn Search.compare(self) {
  expect @explorer.limits() == @limits.ranges
  (boxes, boxes_aside) = (@explorer.unexplored(), @explorer.set_aside())
  expect points_of_all(boxes) == @unknown and points_of_all(boxes_aside) == @aside
  expect boxes.map(region => -points_of(region).size).is_sorted()
  expect boxes_aside == boxes.filter(region => boxes_aside.has(region))
  expect @explorer.next_request() == boxes.first_where(region => not boxes_aside.has(region))
  expect @explorer.is_complete() == @unknown.is_empty()

  front = plain_front(@seen.map(solution => solution.scores))
  expect scores_of(@explorer.front()) == front
  expect @explorer.front().all(solution => @seen.has(solution))
  expect scores_of(@explorer.confirmed_front())
    == front.filter(scores => not @unknown.any(point => is_no_worse(point, scores)))
}

// What has to hold after every step, so long as the solver has told the truth about `feasible`.
fn Search.compare_with_true_front(self, feasible: [List<Int>]) {
  true_front = @true_front(feasible)
  reported = scores_of(@explorer.front())
  expect true_front.all(scores => reported.has(scores) or @unknown.has(scores))
  expect scores_of(@explorer.confirmed_front()).all(scores => true_front.has(scores))
  if @explorer.is_complete() { expect reported == true_front }
}

fn Search.true_front(self, feasible: [List<Int>]) -> List<List<Int>> {
  plain_front(feasible.filter(scores => is_within(scores, @limits)))
}

// Runs a search with a solver that's right.
fn check_search(limits: Region, feasible: [List<Int>]) {
  var search = Search.new(limits), requests = 0
  while search.explorer.next_request() is some(request) {
    requests += 1
    search.answer(request, right_answer(request, solutions_at(feasible)))
    search.compare_with_true_front(feasible)
  }

  // These only hold because the solver never gives up and the limits never widen.
  expect search.explorer.is_complete()
  if limits.ranges.size == 2 { expect requests <= search.true_front(feasible).size + 1 }
}

test "a search finds the front within any limits" (limits: SmallBox, feasible: List<SmallPoint>) {
  check_search(limits.region(), feasible.map(point => point.list()))
}

test "a search finds the front of every problem in a cube of eight points" {
  limits = box([(0, 1), (0, 1), (0, 1)])
  points = points_of(limits)
  for chosen in 0..256 {
    var feasible = List<List<Int>>()
    for bit, point in points {
      if (chosen >> bit) & 1 == 1 { feasible.push(point) }
    }

    check_search(limits, feasible)
  }
}

test "a search finds large fronts, with up to five objectives" {
  (objectives, highest) = each((1, 9), (2, 11), (3, 5), (4, 3), (5, 2))
  limits = box(List.filled(objectives, (0, highest)))
  check_search(limits, conflicting_points(limits, each(0..4), one_in: 3))
}

test "a search finds compromises at the ends of the integers" {
  (least, most) = (Int.min_value(), Int.max_value())
  feasible: List<List<Int>> = [
    [least, most, most],
    [0, 0, 0],
    [most, least, most],
    [most, most, least],
    [most, most, most],
  ]
  var explorer = Explorer<Text>.new(box(List.filled(3, (least, most))).ranges)
  _ = finish(edit explorer, solutions_at(feasible))
  expect explorer.front() == solutions_at(feasible[..4])
}

// These solvers keep to the request's limits, but needn't return its least solution.
type WrongSolver = greatest | middle | any_point | any_answer

fn WrongSolver.solve(self, request: Region, edit rng: random.Rng) -> Answer<Text> {
  asked = points_of(request)
  at = match self {
    :greatest => asked.size - 1
    :middle => asked.size / 2
    :any_point => rng.below(asked.size)
    :any_answer => if rng.below(4) == 0 { return :none_exists } else { rng.below(asked.size) }
  }

  :found(solution(asked[at]))
}

fn check_wrong_search(limits: Region, solver: WrongSolver, seed: Int) {
  var search = Search.new(limits), rng = random.new(seed)
  while search.explorer.next_request() is some(request) {
    search.answer(request, solver.solve(request, edit rng))
  }

  expect search.unknown.is_empty()
}

test "a search ends and keeps its rules though the answers aren't the least" (
  limits: SmallBox,
  solver: WrongSolver,
  seed: Int,
) {
  check_wrong_search(limits.region(), solver, seed)
}

test "a search with wrong answers keeps its rules, with up to six objectives" {
  (objectives, highest) = each((1, 9), (2, 11), (3, 5), (4, 3), (5, 2), (6, 1))
  check_wrong_search(box(List.filled(objectives, (0, highest))), each(WrongSolver.all), each(0..2))
}

test "every series of answers within small limits ends and keeps the rules" {
  limits = each(box([(0, 3), (0, 3)]), box([(0, 1), (0, 1), (0, 2)]), box([(0, 2), (0, 1), (0, 1)]))
  var unfinished: List<Search> = [Search.new(limits)]
  while unfinished.pop() is some(search) {
    request = search.explorer.next_request() else continue
    answers: List<Answer<Text>> = points_of(request).map(scores => { :found(solution(scores)) })

    for answer in answers + [:none_exists] {
      var next = search
      next.answer(request, answer)
      unfinished.push(next)
    }
  }
}

// Answers rightly, or else gives up with a solution that's real and a floor that's true, or with
// either or neither of them.
fn truthful_answer(
  request: Region,
  feasible: [List<Int>],
  gives_up: Bool,
  edit rng: random.Rng,
) -> Answer<Text> {
  if not gives_up { return right_answer(request, solutions_at(feasible)) }
  asked = points_of(request)
  allowed = asked.filter(point => feasible.has(point))
  true_floors = asked.filter(point => allowed.all(scores => point <= scores))
  floor = true_floors[rng.below(true_floors.size)][..rng.below(request.ranges.size + 1)]
  if allowed.is_empty() or rng.below(2) == 0 { return :gave_up(none, floor) }
  :gave_up(solution(allowed[rng.below(allowed.size)]), floor)
}

// Runs a search with a solver that's truthful but often gives up, and a caller who retries at any
// time.
fn check_search_giving_up(limits: Region, feasible: [List<Int>], seed: Int) {
  var search = Search.new(limits), rng = random.new(seed)
  while not search.explorer.is_complete() {
    if search.explorer.next_request() is none or rng.below(10) == 0 { search.retry() }
    request = search.explorer.next_request() else panic("a box remains, and it isn't set aside")
    gives_up = rng.below(3) > 0
    search.answer(request, truthful_answer(request, feasible, gives_up, edit rng))
    search.compare_with_true_front(feasible)
  }
}

test "giving up loses no compromise within any limits" (
  limits: SmallBox,
  feasible: List<SmallPoint>,
  seed: Int,
) {
  check_search_giving_up(limits.region(), feasible.map(point => point.list()), seed)
}

test "giving up loses nothing from large fronts, with up to five objectives" {
  (objectives, highest) = each((0, 0), (1, 9), (2, 11), (3, 5), (4, 3), (5, 2))
  limits = box(List.filled(objectives, (0, highest)))
  seed = each(0..4)
  check_search_giving_up(limits, conflicting_points(limits, seed, one_in: 3), seed)
}

// Every answer that the request allows, true or not.
fn all_answers(request: Region) -> List<Answer<Text>> {
  asked = solutions_at(points_of(request))
  var answers: List<Answer<Text>> = [:none_exists], floors = Set<List<Int>>()
  for one in asked {
    answers.push(:found(one))
    for size in 0..=one.scores.size { floors.add(one.scores[..size]) }
  }

  for floor in floors {
    answers.push(:gave_up(none, floor))
    for one in asked {
      if one.scores[..floor.size] >= floor { answers.push(:gave_up(one, floor)) }
    }
  }

  answers
}

test "the requests run out between retries, and keep the rules, whatever the answers" (
  limits: SmallBox,
  seed: Int,
) {
  var search = Search.new(limits.region()), rng = random.new(seed)
  for _ in 0..4 {
    while search.explorer.next_request() is some(request) {
      answers = all_answers(request)
      search.answer(request, answers[rng.below(answers.size)])
    }

    expect search.aside == search.unknown
    search.retry()
  }
}

// Runs a search with a solver that's truthful but often gives up, and a caller who retries at any
// time, and gives each of the `later` limits at any time.
fn check_widened_search(first: Region, later: [Region], feasible: [List<Int>], seed: Int) {
  var search = Search.new(first), rng = random.new(seed), given = 0
  while given < later.size or not search.explorer.is_complete() {
    if given < later.size and (search.explorer.is_complete() or rng.below(8) == 0) {
      search.widen(later[given])
      given += 1
    } else if search.explorer.next_request() is some(request) and rng.below(10) > 0 {
      gives_up = rng.below(3) == 0
      search.answer(request, truthful_answer(request, feasible, gives_up, edit rng))
    } else {
      search.retry()
    }

    search.compare_with_true_front(feasible)
  }
}

test "widening loses no compromise within any limits" (
  first: SmallBox,
  others: [SmallBox; 3],
  feasible: List<SmallPoint>,
  seed: Int,
) {
  // Most of the other boxes are rejected, and those around them never are.
  var later = List<Region>(), widest = first.region()
  for other in others {
    widest = box_around(widest, other.region())
    later.extend([other.region(), widest])
  }

  check_widened_search(first.region(), later, feasible.map(point => point.list()), seed)
}

test "widening loses nothing from large fronts, with up to five objectives" {
  (objectives, highest) = each((0, 0), (1, 9), (2, 11), (3, 5), (4, 3), (5, 2))
  seed = each(0..4)
  var rng = random.new(seed), ends = List.filled(objectives, (highest / 2, highest / 2))
  var later = List<Region>()
  first = box(ends)
  while not ends.all(pair => pair == (0, highest)) {
    ends =
      ends.map(((low, high)) => (max(low - rng.below(2), 0), min(high + rng.below(2), highest)))
    later.push(box(ends))
  }

  check_widened_search(first, later, conflicting_points(box(ends), seed, one_in: 3), seed)
}

test "the requests run out after each widening, and keep the rules, whatever the answers" (
  first: SmallBox,
  others: [SmallBox; 3],
  seed: Int,
) {
  var search = Search.new(first.region()), rng = random.new(seed)
  for other in others {
    search.widen(box_around(search.limits, other.region()))
    while search.explorer.next_request() is some(request) {
      answers = all_answers(request)
      search.answer(request, answers[rng.below(answers.size)])
    }

    expect search.aside == search.unknown
  }
}
