// Checks that an answer's time grows no faster than the number of boxes. It's compared with the
// time that it takes to list them, so that the machine's speed doesn't matter.

import tradeoff { Explorer }
import ./problems { compromises, limits, solve }

// Each of these searches comes to have tens of thousands of boxes.
const searches = [(4, 2000), (5, 400), (6, 250), (8, 60), (10, 20), (14, 10), (20, 7), (40, 4)]

// Returns how many times longer the answers took than listing the boxes after each find did.
fn listings_per_find(objectives: Size, count: Size) -> F64 {
  points = compromises(objectives, count)
  var explorer = Explorer<Int>.new(limits(objectives)), answering = 0s, listing = 0s
  while explorer.next_request() is some(request) {
    answer = solve(points, request)
    start = Clock.monotonic()
    explorer.answer(request, answer)
    answered = Clock.monotonic()
    answering += answered - start
    if answer is :found(_) and not explorer.unexplored().is_empty() {
      listing += Clock.monotonic() - answered
    }
  }

  answering.float_seconds() / listing.float_seconds()
}

fn main() -> u8 {
  var is_too_slow = false
  for (objectives, count) in searches {
    // A find may cut each box into one part for each objective.
    allowed = 5 * objectives
    taken = listings_per_find(objectives, count)
    Console.print("{objectives} objectives: {taken.to_fixed(1)} listings, of {allowed} allowed")
    if taken > F64(allowed) { is_too_slow = true }
  }

  if is_too_slow { 1 } else { 0 }
}
