// Laws about a whole contract, and about what an auditor sees, with a file in laws/ for each
// subject. Their lemmas are in proofs/proved.stet. Nothing imports this module.

must be proved

part laws/losses, laws/premiums, laws/prices, laws/statements, laws/entries, laws/saving
part proofs/proved

import bytes
import json
import ./account { Account, Adjustment, Figure, Line }
import ./reinstatement { Layer, Loss, Money, Rate, Settlement, Terms }
import ./rounding
