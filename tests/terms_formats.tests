// What a program sees when it prints or saves its terms.
import bytes { Bytes }
import codec
import json { Json }
import reinstatement { Terms }
import ./helpers { usual }

data Treaty { terms: Terms }
Treaty is Json, Bytes

const plain = Terms { ..usual, retention: 1, limit: 5, last_day: usual.first_day }

test "terms that were saved before there were prices still open" {
  as_json = `{"terms":{"retention":1.00000000,"limit":5.00000000,"reinstatements":1,`
    + `"rate":0.125000000000,"first_day":"2027-01-01","last_day":"2027-01-01"}}`
  as_bytes = codec.from_hex(
    "8156d286e432953e97559265866deeeb1c00a2941a1d1953511b00e1f505011953511b0065cd1d"
  ) else panic("that's hex")
  expect json.try_decode<Treaty>(as_json) == Treaty { terms: plain }
  expect bytes.try_decode<Treaty>(as_bytes) == Treaty { terms: plain }
}

test "any terms read back as they were saved" (terms: Terms) {
  treaty = Treaty { terms }
  expect json.try_decode<Treaty>(json.encode(treaty)) == treaty
  expect bytes.try_decode<Treaty>(bytes.encode(treaty)) == treaty
}
