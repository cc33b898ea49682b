// Checks that an answer's time grows no faster than the number of boxes. It's compared with the
// time that it takes to list them, so that the machine's speed doesn't matter.

import ./problems { compromises, limits }
import ./search { Search }

// Each of these searches comes to have tens of thousands of boxes.
const searches = [(4, 2000), (5, 400), (6, 250), (8, 60), (10, 20), (14, 10), (20, 7), (40, 4)]

// Returns how many times longer the answers took than listing the boxes after each find did.
fn listings_per_find(objectives: Size, count: Size) -> F64 {
  var search = Search.new(limits(objectives), compromises(objectives, count)), listing = 0s
  while not search.explorer.is_complete() {
    finds_before = search.finds
    search.solve_next()
    start = Clock.monotonic()
    if search.finds > finds_before and not search.explorer.unexplored().is_empty() {
      listing += Clock.monotonic() - start
    }
  }

  search.in_package.float_seconds() / listing.float_seconds()
}

fn main() -> u8 {
  var is_too_slow = false
  for (objectives, count) in searches {
    // A find may cut each box into one part for each objective.
    allowed = 5 * objectives
    taken = listings_per_find(objectives, count)
    Console.print("{objectives} objectives: {taken.to_fixed(1)} listings, of {allowed} allowed")
    if taken > F64(allowed) { is_too_slow = true }
  }

  if is_too_slow { 1 } else { 0 }
}
