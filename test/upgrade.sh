#!/bin/sh
# A program records its saved types and saves some terms with an earlier version of the package, and
# then takes this one. It has to build with no edit, and open what it saved. Only one that recorded
# SavedTerms may have to confirm anything, and that's by the command in README.md.
set -eu

package=$PWD
work=$(mktemp -d)
trap 'rm -rf "$work"' EXIT

# Stet records only the types that a program saves, so those are all that an earlier version needs.
types='pub module

import time { Date }

pub type Money = Decimal(8)
pub type Rate = Decimal(12)'
six='retention: Money, limit: Money, reinstatements: Int, rate: Rate, first_day: Date, last_day: Date'
seven='retention, limit, reinstatements, rate, first_day, last_day, prices'

mkdir "$work/before_prices" "$work/with_stand_in"
cp package.stet "$work/before_prices"
cp package.stet "$work/with_stand_in"

# As at 53b4feb.
cat > "$work/before_prices/reinstatement.stet" <<END
$types
pub data Terms { $six }
END

# As at 1976ffe.
cat > "$work/with_stand_in/reinstatement.stet" <<END
$types
pub data Terms { $six, prices: List<Int> = [] }
pub data SavedTerms { $six, prices: List<Int> = [] }

pub Terms is StandIn {
  fn stand_in(self) -> SavedTerms {
    Terms { $seven } = self
    SavedTerms { $seven }
  }

  fn from_stand_in(take saved: SavedTerms) -> Terms? {
    SavedTerms { $seven } = saved
    Terms { $seven }
  }
}
END

# Takes the version, and the fields of the program's Treaty and their values. It leaves this shell
# in the program's folder, with this package added.
save_and_upgrade() {
  echo "Saving { $2 } with $1"
  cd "$(mktemp -d "$work/program.XXXXXX")"
  cp "$package/package.stet" .
  mkdir src
  cat > src/main.stet <<END
import acme/reinstatement { Terms }
import bytes { Bytes }
import codec
import json { Json }
import time { Date }

data Treaty { $2 }
Treaty is Bytes
Treaty is Json { is_saved = true }

const day = Date { year: 2027, month: 1, day: 1 }
const usual = Terms {
  retention: 1,
  limit: 5,
  reinstatements: 1,
  rate: 0.125,
  first_day: day,
  last_day: day,
}

// Prints the treaty in both formats, or fails unless those that it's given open as that treaty.
fn main() -> u8 {
  treaty = Treaty { $3 }
  [hex, text] = Env.args() else {
    Console.print("{codec.hex(bytes.encode(treaty))} {json.encode(treaty)}")
    return 0
  }

  from_bytes = bytes.try_decode<Treaty>(codec.from_hex("{hex}") else panic("not hex"))
  from_json = json.try_decode<Treaty>("{text}")
  if from_bytes == treaty and from_json == treaty { 0 } else { 1 }
}
END
  stet add "$work/$1" acme/reinstatement
  stet accept
  stet build --dev -o tmp/main
  tmp/main > treaty.txt
  stet add "$package" acme/reinstatement
}

builds_and_opens() {
  stet build --dev -o tmp/main
  read -r hex text < treaty.txt
  tmp/main "$hex" "$text"
}

holders='field: Terms, optional: Terms?, tuple: (Int, Terms), array: [Terms; 2], list: List<Terms>,
    queue: Deque<Terms>, set: Set<Terms>, map: Map<Terms, Terms>, lists: List<List<Terms>>,
    frozens: List<Frozen<Terms>>, text: json.AsText<Terms>'
held='field: usual, optional: usual, tuple: (1, usual), array: [usual, usual], list: [usual, usual],
    queue: Deque.of([usual]), set: Set.of([usual]), map: Map.of_pairs([(usual, usual)]),
    lists: [[usual], []], frozens: [Frozen.of(usual)], text: json.AsText(usual)'

save_and_upgrade before_prices "$holders" "$held"
builds_and_opens

save_and_upgrade before_prices 'terms: Terms' 'terms: usual'
builds_and_opens

save_and_upgrade before_prices 'terms: List<Terms>' 'terms: [usual, usual]'
builds_and_opens

save_and_upgrade with_stand_in "$holders, priced: List<Terms>" \
  "$held, priced: [usual, Terms { ..usual, prices: [0] }]"
module=from_deps/acme_reinstatement/reinstatement
stet accept src/main.stet src/main.Treaty:same $module.SavedTerms=$module.Terms
builds_and_opens
