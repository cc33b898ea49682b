// A user keeps requests and answers in a type of their own, to resume a search in a later run.

import bytes { Bytes }
import codec
import json { Json }
import ./helpers { box }
import ./solver { right_answer, trips }
import ./tradeoff { Answer, Explorer, Range, Region, Solution }

data Reply is Json, Bytes { request: Region, answer: Answer<Text> }

test "a reply that was saved as JSON or as bytes resumes a search" {
  limits = box([(0, 99), (0, 9)])
  reply = Reply { request: limits, answer: :found(Solution { scores: [10, 8], plan: "bus" }) }
  loaded = each(
    json.try_decode<Reply>(json.encode(reply)),
    bytes.try_decode<Reply>(bytes.encode(reply)),
  ) else panic("it reads back")

  var explorer = Explorer<Text>.new(limits.ranges)
  explorer.answer(loaded.request, loaded.answer)
  expect explorer.next_request() == box([(11, 99), (0, 7)])
  expect explorer.front() == [Solution { scores: [10, 8], plan: "bus" }]
}

// These were written before a solver could give up.
test "replies that an earlier version saved still read back" {
  (saved_json, saved_hex, reply) = each(
    (
      `{"request":{"ranges":[{"low":0,"high":99},{"low":0,"high":9}]},`
        + `"answer":{"found":{"scores":[10,8],"plan":"bus"}}}`,
      "8218375f9d811468a202d02520840018630009c1601f82d970f3dc43627573420a08",
      Reply {
        request: box([(0, 99), (0, 9)]),
        answer: :found(Solution { scores: [10, 8], plan: "bus" }),
      },
    ),
    (
      `{"request":{"ranges":[{"low":11,"high":99},{"low":0,"high":7}]},`
        + `"answer":"none_exists"}`,
      "8218375f9d811468a202d02520840b18630007c0f8b9",
      Reply { request: box([(11, 99), (0, 7)]), answer: :none_exists },
    ),
  )
  expect json.try_decode<Reply>(saved_json) == reply
  expect bytes.try_decode<Reply>(codec.from_hex(saved_hex) else panic("it's hex")) == reply
}

// Everything that a caller gives an explorer, or reads from it.
data Progress is Json, Bytes {
  limits: List<Range>,
  replies: List<Reply>,
  front: List<Solution<Text>>,
  unexplored: List<Region>,
}

test "all of a search's data reads back as it was saved" (progress: Progress) {
  expect json.try_decode<Progress>(json.encode(progress)) == progress
  expect bytes.try_decode<Progress>(bytes.encode(progress)) == progress
}

test "JSON that was saved keeps its meaning, even at the ends of the integers" {
  saved = `{"ranges":[{"low":-9223372036854775808,"high":9223372036854775807}]}`
  expect json.decode<Region>(saved) == box([(Int.min_value(), Int.max_value())])
}

test "a saved range that's backwards is refused, and doesn't panic" {
  expect json.try_decode<Region>(`{"ranges":[{"low":1,"high":0}]}`) is none
}

// A search has to be saved with its retries and widenings.
type Step = reply(Reply) | retry | widen(List<Range>)
Step is Json, Bytes

fn take_step(edit explorer: Explorer<Text>, step: Step) {
  match step {
    :reply(reply) => explorer.answer(reply.request, reply.answer)
    :retry => explorer.retry()
    :widen(limits) => explorer.widen(limits)
  }
}

data View {
  limits: List<Range>,
  request: Region?,
  front: List<Solution<Text>>,
  unexplored: List<Region>,
  set_aside: List<Region>,
}

fn view_of(explorer: Explorer<Text>) -> View {
  View {
    limits: explorer.limits(),
    request: explorer.next_request(),
    front: explorer.front(),
    unexplored: explorer.unexplored(),
    set_aside: explorer.set_aside(),
  }
}

fn give_up_with_dearest(request: Region) -> Answer<Text> {
  allowed = trips.filter(trip => request.contains(trip.scores))
  dearest = allowed.max_by(trip => trip.scores) else return :none_exists
  :gave_up(dearest, [])
}

test "a search whose solver never proves a plan least completes, and resumes after any step" {
  limits = box([(0, 500), (0, 24)])
  var explorer = Explorer<Text>.new(limits.ranges), history = List<(Step, View)>()
  while not explorer.is_complete() {
    step: Step = match explorer.next_request() {
      some(request) => :reply(Reply { request, answer: give_up_with_dearest(request) })
      none => :retry
    }

    take_step(edit explorer, step)
    history.push((step, view_of(explorer)))
  }

  expect explorer.front().map(trip => trip.plan) == ["bus", "train", "plane"]
  check_resuming(limits, history)
}

// Saves each step as JSON or as bytes, and gives it to a new search, which has to show the same.
fn check_resuming(limits: Region, history: [(Step, View)]) {
  is_json = each(true, false)
  var resumed = Explorer<Text>.new(limits.ranges)
  for (step, view) in history {
    loaded = if is_json {
      json.try_decode<Step>(json.encode(step))
    } else {
      bytes.try_decode<Step>(bytes.encode(step))
    }

    take_step(edit resumed, loaded else panic("it reads back"))
    expect view_of(resumed) == view
  }
}

test "a search whose budget was raised resumes after any step" {
  (limits, raised) = (box([(0, 100), (0, 24)]), box([(0, 500), (0, 24)]))
  var explorer = Explorer<Text>.new(limits.ranges), history = List<(Step, View)>()
  while not (explorer.is_complete() and explorer.limits() == raised.ranges) {
    step: Step = match explorer.next_request() {
      some(request) => :reply(Reply { request, answer: right_answer(request, trips) })
      none => :widen(raised.ranges)
    }

    take_step(edit explorer, step)
    history.push((step, view_of(explorer)))
  }

  expect explorer.front().map(trip => trip.plan) == ["bus", "train", "plane"]
  check_resuming(limits, history)
}

// Returns how giving up is saved, as JSON and as bytes in hex. Later versions have to read these.
fn saved_forms(best: Solution<Text>?, floor: [Int]) -> (Text, Text) {
  reply = Reply { request: box([]), answer: :gave_up(best, floor) }
  expect json.try_decode<Reply>(json.encode(reply)) == reply
  expect bytes.try_decode<Reply>(bytes.encode(reply)) == reply
  (json.encode(reply), codec.hex(bytes.encode(reply)))
}

test "giving up is saved in a form that doesn't change" {
  expect saved_forms(none, [])
    == (`{"request":{"ranges":[]},"answer":{"gave_up":[null,[]]}}`, "8218375f9d81146860c236cce040")
  expect saved_forms(trips[0], [20, 7])
    == (
      `{"request":{"ranges":[]},"answer":{"gave_up":[{"scores":[30,9],"plan":"bus"},[20,7]]}}`,
      "8218375f9d81146860c236cc82d970f3dc43627573421e09421407",
    )
}

test "a widening is saved in a form that doesn't change" {
  step: Step = :widen(box([(0, 500), (-2, 24)]).ranges)
  expect json.encode(step) == `{"widen":[{"low":0,"high":500},{"low":-2,"high":24}]}`
  expect codec.hex(bytes.encode(step)) == "c19017a202d02520840019f401211818"
}

test "steps that were saved before their type had a case for widening still read back" {
  steps: List<Step> = [:reply(Reply { request: box([(0, 9)]), answer: :gave_up(none, []) }), :retry]
  saved_json =
    `[{"reply":{"request":{"ranges":[{"low":0,"high":9}]},"answer":{"gave_up":[null,[]]}}},"retry"]`
  saved_hex = "62c1b43f8218375f9d811468a102d02520840009c236cce040c0c070"
  expect json.try_decode<List<Step>>(saved_json) == steps
  expect bytes.try_decode<List<Step>>(codec.from_hex(saved_hex) else panic("it's hex")) == steps
}
