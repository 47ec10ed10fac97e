#!/bin/sh
# Adds the package to a new program, and proves that program's claims. An importer proves the
# package's claims again under stricter rules, so passing `stet prove` here doesn't show that it can.
set -eu

package=$PWD
work=$(mktemp -d)
trap 'rm -rf "$work"' EXIT
cd "$work"
stet new importer tool empty
cd importer
stet add "$package" local/undated

cat > src/main.stet <<'STET'
import local/undated { Range }

fn count(items: [Range]) -> Int? {
  claim if result is some(size) { size == items.size }

  dated = undated.date(items) catch _ { return none }
  dated.size
}

fn main() -> u8 { if count([Range.unknown()]) == 1 { 0 } else { 1 } }
STET

stet prove --thorough
