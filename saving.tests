// A user keeps requests and answers in a type of their own, to resume a search in a later run.

import bytes { Bytes }
import codec
import json { Json }
import ./helpers { box }
import ./tradeoff { Answer, Explorer, Range, Region, Solution }

data Reply is Json, Bytes { request: Region, answer: Answer<Text> }

test "a reply that was saved as JSON or as bytes resumes a search" {
  limits = box([(0, 99), (0, 9)])
  reply = Reply { request: limits, answer: :found(Solution { scores: [10, 8], plan: "bus" }) }
  loaded = each(
    json.try_decode<Reply>(json.encode(reply)),
    bytes.try_decode<Reply>(bytes.encode(reply)),
  ) else panic("it reads back")

  var explorer = Explorer<Text>.new(limits.ranges)
  explorer.answer(loaded.request, loaded.answer)
  expect explorer.next_request() == box([(11, 99), (0, 7)])
  expect explorer.front() == [Solution { scores: [10, 8], plan: "bus" }]
}

// These were written before a solver could give up.
test "replies that an earlier version saved still read back" {
  (saved_json, saved_hex, reply) = each(
    (
      `{"request":{"ranges":[{"low":0,"high":99},{"low":0,"high":9}]},`
        + `"answer":{"found":{"scores":[10,8],"plan":"bus"}}}`,
      "8218375f9d811468a202d02520840018630009c1601f82d970f3dc43627573420a08",
      Reply {
        request: box([(0, 99), (0, 9)]),
        answer: :found(Solution { scores: [10, 8], plan: "bus" }),
      },
    ),
    (
      `{"request":{"ranges":[{"low":11,"high":99},{"low":0,"high":7}]},`
        + `"answer":"none_exists"}`,
      "8218375f9d811468a202d02520840b18630007c0f8b9",
      Reply { request: box([(11, 99), (0, 7)]), answer: :none_exists },
    ),
  )
  expect json.try_decode<Reply>(saved_json) == reply
  expect bytes.try_decode<Reply>(codec.from_hex(saved_hex) else panic("it's hex")) == reply
}

// Everything that a caller gives an explorer, or reads from it.
data Progress is Json, Bytes {
  limits: List<Range>,
  replies: List<Reply>,
  front: List<Solution<Text>>,
  unexplored: List<Region>,
}

test "all of a search's data reads back as it was saved" (progress: Progress) {
  expect json.try_decode<Progress>(json.encode(progress)) == progress
  expect bytes.try_decode<Progress>(bytes.encode(progress)) == progress
}

test "JSON that was saved keeps its meaning, even at the ends of the integers" {
  saved = `{"ranges":[{"low":-9223372036854775808,"high":9223372036854775807}]}`
  expect json.decode<Region>(saved) == box([(Int.min_value(), Int.max_value())])
}

test "a saved range that's backwards is refused, and doesn't panic" {
  expect json.try_decode<Region>(`{"ranges":[{"low":1,"high":0}]}`) is none
}
