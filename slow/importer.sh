#!/bin/sh
# Adds the package to a new program, and proves that program's claims. An importer proves the
# package's claims again under stricter rules, so passing `stet prove` here doesn't show that it can.
# Run it from the package's folder. With an empty cache it takes over a minute.
set -eu

package=$PWD
work=$(mktemp -d)
trap 'rm -rf "$work"' EXIT
cd "$work"
stet new importer tool empty
cd importer
stet add "$package" local/undated

cat > src/main.stet <<'STET'
import json
import local/undated { Gap, Judged, Range }

fn estimates(items: [Range]) -> List<Int>? {
  claim if result is some(dates) { dates.size == items.size and dates.is_sorted() }
  claim never panics
  claim terminates

  dated = undated.date(items) catch _ { return none }
  dated.map(item => item.estimate)
}

fn year_between(first: Int, last: Int) -> Int? {
  claim if result is some(year) { first < year < last }
  claim never panics
  claim terminates

  items = [Range.exactly(first), Range.unknown(), Range.exactly(last)]
  dated = undated.date_with_gaps(items, [Gap { least: 1 }; 2]) catch _ { return none }
  dated[1].estimate
}

fn decade_between(first: Int, last: Int) -> Int? {
  claim if result is some(year) { first <= year <= last }
  claim never panics
  claim terminates

  items = [Range.exactly(first), Range.unknown(), Range.exactly(last)]
  dated = undated.date_with_gaps(items, [Gap {}; 2], step: 10) catch _ { return none }
  dated[1].estimate
}

fn estimates_despite_doubts(items: [Range]) -> List<Int>? {
  claim if result is some(dates) { dates.size == items.size }
  claim never panics
  claim terminates

  judged = undated.judge(items) catch _ { return none }
  judged.map(item => item.dated.estimate)
}

fn reads_back(items: [Range]) -> Bool {
  judged = undated.judge(items) catch _ { return false }
  json.try_decode<List<Judged>>(json.encode(judged)) == judged
}

fn main() -> u8 {
  if not reads_back([1850, 1891, 1853, 1854].map(year => Range.exactly(year))) { return 1 }
  if estimates_despite_doubts([]) is none or decade_between(1803, 1897) is none { return 1 }
  if estimates([]) is not none and year_between(1850, 1860) is not none { 0 } else { 1 }
}
STET

stet prove --thorough
stet run src/main.stet
