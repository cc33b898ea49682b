// Users resume a search by giving a new explorer the answers that they saved, so the order of the
// requests is part of the interface. It depends on how boxes are cut and joined, and on how ties in
// size are broken. If one of these tests fails, the change would reject answers that users have
// saved, so don't just record the new order.

import codec
import random
import sha256
import ./helpers { box, scores_of, solution }
import ./solver { conflicting_points, finish, right_answer, solutions_at }
import ./tradeoff { Answer, Explorer, Region, Solution }

data Reply { request: Region, answer: Answer<Text> }

fn found(ends: [(Int, Int)], scores: [Int]) -> Reply {
  Reply { request: box(ends), answer: :found(solution(scores)) }
}

fn none_exists(ends: [(Int, Int)]) -> Reply { Reply { request: box(ends), answer: :none_exists } }

fn replay(limits: Region, replies: [Reply]) -> Explorer<Text> {
  var explorer = Explorer<Text>.new(limits.ranges)
  for reply in replies { explorer.answer(reply.request, reply.answer) }
  explorer
}

// Every hash below depends on these solutions, and so on the 4.
fn recorded_problem(limits: Region, seed: Int) -> List<Solution<Text>> {
  solutions_at(conflicting_points(limits, seed, one_in: 4))
}

test "a saved search is accepted, though two of its boxes were equally large" {
  saved = [
    found([(0, 2), (0, 2), (0, 2)], [0, 1, 2]),
    found([(1, 2), (1, 2), (0, 1)], [1, 1, 1]),
    found([(1, 2), (0, 0), (0, 2)], [2, 0, 2]),
    // The next two boxes have two points each.
    found([(2, 2), (1, 2), (0, 0)], [2, 2, 0]),
    found([(0, 0), (2, 2), (0, 1)], [0, 2, 1]),
    none_exists([(1, 1), (2, 2), (0, 0)]),
  ]
  explorer = replay(box([(0, 2), (0, 2), (0, 2)]), saved)
  expect explorer.is_complete()
  expect scores_of(explorer.front()) == [[0, 1, 2], [0, 2, 1], [1, 1, 1], [2, 0, 2], [2, 2, 0]]
}

// Some changes to the order only show in searches that are too long to write out. So this runs ten
// searches, and returns the number of their requests, and a hash of those requests in order.
fn count_and_hash<E>(
  objectives: Size,
  highest: Int,
  requests_of: fn(Region, [Solution<Text>], Int) -> List<Region> fails E,
) -> (Int, Text) {
  limits = box(List.filled(objectives, (0, highest)))
  var count = 0, hash = sha256.Sha256.new()
  for seed in 0..10 {
    for request in requests_of(limits, recorded_problem(limits, seed), seed) {
      count += 1
      for range in request.ranges { hash.add("{range.low} {range.high} ") }
    }
  }

  (count, codec.hex(hash.digest()[..8]))
}

fn fingerprint(objectives: Size, highest: Int) -> (Int, Text) {
  count_and_hash(objectives, highest, (limits, solutions, _) => {
    var explorer = Explorer<Text>.new(limits.ranges)
    finish(edit explorer, solutions)
  })
}

test fingerprint {
  2, 30 => (141, "6f483e0e4f2e7ad7")
  3, 9  => (446, "c093b83d2313c820")
  4, 4  => (538, "dd6cbcb06c5bca63")
  5, 3  => (968, "5ed6ad08a5197d65")
  6, 2  => (946, "7722d8b625f22696")
  7, 2  => (2623, "21cb1dcf920e3a46")
  8, 1  => (465, "8f675576758c545d")
}

// Gives up on two requests in three, with or without the greatest solution and a floor that's true.
// The solutions have to be in order.
fn answer_in_a_hurry(
  request: Region,
  solutions: [Solution<Text>],
  edit rng: random.Rng,
) -> Answer<Text> {
  if rng.below(3) == 0 { return right_answer(request, solutions) }
  allowed = solutions.filter(one => request.contains(one.scores))
  least = allowed.first() else return :gave_up(none, [])
  floor = least.scores[..rng.below(least.scores.size + 1)]
  if rng.below(2) == 0 { return :gave_up(none, floor) }
  :gave_up(allowed[allowed.size - 1], floor)
}

// These searches give up, and retry both early and when they must.
fn fingerprint_with_retries(objectives: Size, highest: Int) -> (Int, Text) {
  count_and_hash(objectives, highest, (limits, solutions, seed) => {
    var explorer = Explorer<Text>.new(limits.ranges), rng = random.new(seed)
    var requests = List<Region>()
    while not explorer.is_complete() {
      if explorer.next_request() is none or rng.below(40) == 0 { explorer.retry() }
      request = explorer.next_request() else panic("a box remains, and it isn't set aside")
      explorer.answer(request, answer_in_a_hurry(request, solutions, edit rng))
      requests.push(request)
    }

    requests
  })
}

test fingerprint_with_retries {
  2, 30 => (490, "6854fb659d66c58e")
  3, 9  => (1234, "88f7c71c35311999")
  4, 4  => (1541, "20d058401643334e")
  5, 3  => (2609, "51a27d27643fe878")
  6, 2  => (2495, "fdcf30b1a6c1f5c2")
}

// These searches give up too. They start from one point, and move some ends out by one step both
// early and once they're complete.
fn fingerprint_with_widenings(objectives: Size, highest: Int) -> (Int, Text) {
  count_and_hash(objectives, highest, (limits, solutions, seed) => {
    middle = box(List.filled(objectives, (highest / 2, highest / 2)))
    var explorer = Explorer<Text>.new(middle.ranges), rng = random.new(seed)
    var requests = List<Region>()
    while not (explorer.is_complete() and explorer.limits() == limits.ranges) {
      if explorer.is_complete() or rng.below(20) == 0 {
        ends = explorer.limits().map(range => {
          (max(range.low - rng.below(2), 0), min(range.high + rng.below(2), highest))
        })

        explorer.widen(box(ends).ranges)
      } else if explorer.next_request() is some(request) {
        explorer.answer(request, answer_in_a_hurry(request, solutions, edit rng))
        requests.push(request)
      } else {
        explorer.retry()
      }
    }

    requests
  })
}

test fingerprint_with_widenings {
  2, 30 => (1438, "41a7f61bbc03376c")
  3, 9  => (1845, "eb3a669b8476fe01")
  4, 4  => (1616, "ad5125702feced39")
  5, 3  => (3139, "b14252b89fbf8bee")
  6, 2  => (2864, "6a2c0d8a1b495556")
}

test "a search that's resumed after any answer goes on as it would have" {
  limits = box(List.filled(4, (0, 3)))
  solutions = recorded_problem(limits, each(0..3))
  var whole = Explorer<Text>.new(limits.ranges)
  requests = finish(edit whole, solutions)
  replies = requests.map(request => Reply { request, answer: right_answer(request, solutions) })
  for saved in 0..=replies.size {
    var resumed = replay(limits, replies[..saved])
    expect finish(edit resumed, solutions) == requests[saved..]
    expect resumed.front() == whole.front()
  }
}
