// Reads terms from JSON, and refuses a misspelled name. This is the example in README.md.
import json
import reinstatement { Layer, Loss, Money, Terms }

const six_terms = `"retention":1000000,"limit":5000000,"reinstatements":1,"rate":0.125,`
  + `"first_day":"2027-01-01","last_day":"2027-12-31"`

// The premium for a full loss on the first day.
fn first_premium(text: Str) -> Money {
  terms = json.decode_strict<Terms>(text)
  var layer = Layer.new(terms)
  layer.settle(Loss { date: terms.first_day, amount: 6_000_000 }).premium
}

fn main() {
  for prices in ["", `,"prices":[0]`, `,"price":[0]`] {
    premium = first_premium("\{{six_terms}{prices}}") catch e {
      Console.print("Refused: {e}")
      continue
    }

    Console.print("{premium}")
  }
}
