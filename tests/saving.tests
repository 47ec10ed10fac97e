// Answers that are saved as JSON.

import json { Json }
import undated { BadClue, BadTrust, Conflict, Dated, Judged, OutOfRange, Range }
import ./helpers { on_each }

// A type of the caller's own, with the answers in it.
data Archive is Json { letters: List<Judged> }

test "a judged box is written as JSON, and read back equal" {
  letters = undated.judge(on_each([1850, 1891, 1853, 1854]))
  saved = json.encode(Archive { letters })
  expect json.decode<Archive>(saved).letters == letters

  document = json.parse(saved)
  expect document.at("letters").item(1).at("conflict").json()
    == `{"reason":"too_close","first":1,"last":2,"first_date":1891,"last_date":1853,"gap_total":"0"}`
  expect letters[1].conflict is some(conflict)
    and "{conflict}"
      == "item 1 is 1891 or later and item 2 is 1853 or earlier, but gap 1 is at least 0"
}

fn expect_read_back<T: Json + Equal + Owned>(value: T) {
  expect json.decode<T>(json.encode(value)) == value
}

test "any answer reads back equal" (dated: List<Dated>, judged: List<Judged>) {
  expect_read_back(dated)
  expect_read_back(judged)
}

test "any failure reads back equal" (
  conflict: Conflict,
  clue: BadClue,
  trust: BadTrust,
  report: OutOfRange,
) {
  expect_read_back(conflict)
  expect_read_back(clue)
  expect_read_back(trust)
  expect_read_back(report)
}

test "a conflict's total reads back even if it's more than an Int holds" {
  items = [Range.exactly(Int.min_value()), Range.unknown(), Range.exactly(0)]
  expect undated.date(items, undated.Gap { least: Int.max_value() }) fails Conflict(conflict)
    and conflict.gap_total > Int.max_value()
    and json.try_decode<Conflict>(json.encode(conflict)) == conflict
}

test "a bound or a conflict that's none is left out" {
  judged = undated.judge(on_each([1860, 1851, 1852]))
  expect json.encode(judged[0].dated) == `{"latest":1851,"estimate":1850}`
  expect json.encode(judged[1])
    == `{"verdict":"kept","dated":{"earliest":1851,"latest":1851,"estimate":1851}}`
}

test "a failure is written as its parts" {
  expect json.encode(BadClue.backward_range(3)) == `{"backward_range":3}`
  expect json.encode(BadClue.wrong_gap_count) == `"wrong_gap_count"`
  expect json.encode(BadTrust.below_one(2)) == `{"below_one":2}`
  expect json.encode(OutOfRange { first: 0, last: 1 }) == `{"first":0,"last":1}`
}
