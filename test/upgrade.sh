#!/bin/sh
# A program records its saved types and saves some terms with an earlier version of the package, and
# then takes this one. It has to build with no edit, and open what it saved.
set -eu

package=$PWD
work=$(mktemp -d)
trap 'rm -rf "$work"' EXIT

# Stet records only the types that a program saves, so those are all that an earlier version needs.
mkdir "$work/before_prices"
cp package.stet "$work/before_prices"
cat > "$work/before_prices/reinstatement.stet" <<'END'
pub module

import time { Date }

pub type Money = Decimal(8)
pub type Rate = Decimal(12)

pub data Terms {
  retention: Money,
  limit: Money,
  reinstatements: Int,
  rate: Rate,
  first_day: Date,
  last_day: Date,
}
END

# Takes the version, and the fields of the program's Treaty and their values. It leaves this shell
# in the program's folder, with this package added.
save_and_upgrade() {
  echo "Saving { $2 } with $1"
  cd "$(mktemp -d "$work/program.XXXXXX")"
  cp "$package/package.stet" .
  mkdir src
  cat > src/main.stet <<END
import acme/reinstatement { Terms }
import bytes { Bytes }
import codec
import time { Date }

data Treaty { $2 }
Treaty is Bytes

const day = Date { year: 2027, month: 1, day: 1 }
const usual = Terms { retention: 1, limit: 5, reinstatements: 1, rate: 0.125, first_day: day, last_day: day }

// Prints the treaty's bytes, or fails unless the ones that it's given open as that treaty.
fn main() -> u8 {
  treaty = Treaty { $3 }
  [hex] = Env.args() else {
    Console.print(codec.hex(bytes.encode(treaty)))
    return 0
  }

  saved = codec.from_hex("{hex}") else panic("not hex")
  if bytes.try_decode<Treaty>(saved) == treaty { 0 } else { 1 }
}
END
  stet add "$work/$1" acme/reinstatement
  stet accept
  stet build --dev -o tmp/main
  tmp/main > treaty.hex
  stet add "$package" acme/reinstatement
}

builds_and_opens() {
  stet build --dev -o tmp/main
  tmp/main "$(cat treaty.hex)"
}

save_and_upgrade before_prices 'terms: Terms' 'terms: usual'
builds_and_opens

save_and_upgrade before_prices 'terms: List<Terms>' 'terms: [usual, usual]'
builds_and_opens
