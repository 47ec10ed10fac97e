// Answers that are saved as JSON.

import json { Json }
import undated { Judged, Range }

// A type of the caller's own, with the answers in it.
data Archive is Json { letters: List<Judged> }

test "a judged box is written as JSON, and read back equal" {
  letters = undated.judge([1850, 1891, 1853, 1854].map(year => Range.exactly(year)))
  saved = json.encode(Archive { letters })
  expect json.decode<Archive>(saved).letters == letters

  document = json.parse(saved)
  expect document.at("letters").item(1).at("conflict").json()
    == `{"reason":"too_close","first":1,"last":2,"first_date":1891,"last_date":1853,"gap_total":"0"}`
  expect letters[1].conflict is some(conflict)
    and "{conflict}"
      == "item 1 is 1891 or later and item 2 is 1853 or earlier, but gap 1 is at least 0"
}
