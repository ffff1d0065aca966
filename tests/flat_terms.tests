// Terms whose fields are written beside a program's own, in one JSON object.
import format
import json { Json }
import reinstatement { Layer, Money, Terms }
import ./helpers { loss, usual }

data Treaty is Json { name: Text, terms: format.Flat<Terms> }

const members = `"name":"X","retention":1000000,"limit":5000000,"reinstatements":1,"rate":0.125,`
  + `"first_day":"2027-01-01","last_day":"2027-12-31"`

fn Treaty.premium_in_april(self) -> Money {
  var layer = Layer.new(@terms.value)
  layer.settle(loss("2027-04-01", 4_000_000)).premium
}

test "a name and six terms are read side by side" {
  treaty = json.decode<Treaty>("\{{members}}")
  expect treaty == Treaty { name: "X", terms: format.Flat(usual) }
  expect treaty.premium_in_april() == 282_534.24657534
}

test "prices are read beside them" {
  treaty = json.decode<Treaty>("\{{members},\"prices\":[75]}")
  expect treaty.premium_in_april() == 211_900.68493151
}

test "a strict reading refuses misspelled prices beside them" {
  expect json.decode_strict<Treaty>("\{{members},\"price\":[0]}") fails json.Error {
    path: "price",
    ..,
  }
}

// A case with a tag shares its object too.
type Cover = none_bought | excess_of_loss(Terms)
Cover is Json { tag = :member("kind") }

data Nested is Json { terms: Terms }

test "any terms share an object by the members that they have alone" (terms: Terms) {
  nested = json.encode(Nested { terms })
  own = nested.trim_prefix(`{"terms":{`).trim_suffix("}}")
  flat = "\{\"name\":\"X\",{own}}"
  tagged = "\{\"kind\":\"excess_of_loss\",{own}}"

  treaty = Treaty { name: "X", terms: format.Flat(terms) }
  expect json.encode(treaty) == flat
  expect json.decode_strict<Treaty>(flat) == treaty
  expect json.encode(Cover.excess_of_loss(terms)) == tagged
  expect json.decode_strict<Cover>(tagged) == :excess_of_loss(terms)
}
