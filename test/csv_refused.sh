#!/bin/sh
# CSV has no place for prices, so a program that reads or writes Terms in it mustn't compile.
set -eu

package=$PWD
work=$(mktemp -d)
trap 'rm -rf "$work"' EXIT
cd "$work"
cp "$package/package.stet" .
mkdir src
stet add "$package" acme/reinstatement

is_refused() {
  cat > src/main.stet <<END
import acme/reinstatement { Terms }
import csv
import format
import time { Date }

data Treaty is csv.Csv { terms: format.Flat<Terms> }

const day = Date { year: 2027, month: 1, day: 1 }
const free = Terms {
  retention: 1,
  limit: 5,
  reinstatements: 1,
  prices: [0],
  rate: 0.125,
  first_day: day,
  last_day: day,
}

fn main() {
  $1
}
END
  if stet check > check.txt 2>&1; then
    echo "This compiled: $1"
    exit 1
  fi

  cat check.txt
  grep -q 'This format has no list' check.txt
}

is_refused "_ = csv.decode<Treaty>(\"\", ',')"
is_refused "var out = csv.Writer.for_programs(',')
  out.write_record(Treaty { terms: format.Flat(free) })"
