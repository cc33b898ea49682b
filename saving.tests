// A user keeps requests and answers in a type of their own, to resume a search in a later run.

import bytes { Bytes }
import json { Json }
import ./helpers { box }
import ./tradeoff { Answer, Explorer, Region, Solution }

data Reply is Json, Bytes { request: Region, answer: Answer<Text> }

test "a reply that was saved as JSON or as bytes resumes a search" {
  limits = box([(0, 99), (0, 9)])
  reply = Reply { request: limits, answer: :found(Solution { scores: [10, 8], plan: "bus" }) }
  loaded = each(
    json.try_decode<Reply>(json.encode(reply)),
    bytes.try_decode<Reply>(bytes.encode(reply)),
  ) else panic("it reads back")

  var explorer = Explorer<Text>.new(limits.ranges)
  explorer.answer(loaded.request, loaded.answer)
  expect explorer.next_request() == box([(11, 99), (0, 7)])
  expect explorer.front() == [Solution { scores: [10, 8], plan: "bus" }]
}
