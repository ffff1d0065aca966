// Saving the package's types in a program's own, and opening what earlier versions saved.
import bytes { Bytes }
import codec
import format
import json { Json }
import reinstatement { Account, Adjustment, Layer, Money, Rate, Statement, Terms }
import time { Date }
import ./helpers { loss, usual }

data Nested { terms: Terms }
Nested is Json, Bytes

data Billing { statement: Statement, adjustment: Adjustment }
Billing is Json, Bytes

test "a statement and an adjustment read back as they were saved" {
  var account = Account.new(Terms { ..usual, prices: [75] })
  [adjustment] = account.report("A", loss("2027-04-01", 4_000_000)) else panic("A is the only loss")
  billing = Billing { statement: account.statement, adjustment }

  expect json.try_decode<Billing>(json.encode(billing)) == billing
  expect bytes.try_decode<Billing>(bytes.encode(billing)) == billing
  expect json.encode(billing).ends_with(
    `"adjustment":{"reference":"A","recovery":3000000.00000000,"reinstated":3000000.00000000,`
      + `"premium":211900.68493151}}`
  )
}

// Terms whose fields are written beside a program's own, in one JSON object.

data Treaty is Json { name: Text, terms: format.Flat<Terms> }

const members = `"name":"X","retention":1000000,"limit":5000000,"reinstatements":1,"rate":0.125,`
  + `"first_day":"2027-01-01","last_day":"2027-12-31"`

fn Treaty.premium_in_april(self) -> Money {
  var layer = Layer.new(@terms.value)
  layer.settle(loss("2027-04-01", 4_000_000)).premium
}

test "a name and six terms are read side by side" {
  treaty = json.decode<Treaty>("\{{members}}")
  expect treaty == Treaty { name: "X", terms: format.Flat(usual) }
  expect treaty.premium_in_april() == 282_534.24657534
}

test "prices are read beside them" {
  treaty = json.decode<Treaty>("\{{members},\"prices\":[75]}")
  expect treaty.premium_in_april() == 211_900.68493151
}

test "a strict reading refuses misspelled prices beside them" {
  expect json.decode_strict<Treaty>("\{{members},\"price\":[0]}") fails json.Error {
    path: "price",
    ..,
  }
}

// A case with a tag shares its object too.
type Cover = none_bought | excess_of_loss(Terms)
Cover is Json { tag = :member("kind") }

test "any terms share an object by the members that they have alone" (terms: Terms) {
  nested = json.encode(Nested { terms })
  own = nested.trim_prefix(`{"terms":{`).trim_suffix("}}")
  flat = "\{\"name\":\"X\",{own}}"
  tagged = "\{\"kind\":\"excess_of_loss\",{own}}"

  treaty = Treaty { name: "X", terms: format.Flat(terms) }
  expect json.encode(treaty) == flat
  expect json.decode_strict<Treaty>(flat) == treaty
  expect json.encode(Cover.excess_of_loss(terms)) == tagged
  expect json.decode_strict<Cover>(tagged) == :excess_of_loss(terms)
}

// What earlier versions of the package saved. Commit 53b4feb had no prices, and 1976ffe wrote terms
// through a stand-in.

data Book<Treaties> { treaties: Treaties }
Book<Treaties: Bytes<For>> is Bytes

const twice = Terms { ..usual, reinstatements: 2 }
const priced = Terms { ..usual, reinstatements: 3, prices: [0, 50, 100] }

// The usual terms and `twice`, as 53b4feb wrote a list of them.
const list_before_prices = "a206e432953e97559265866deeeb"
  + "1c00a2941a1d1953511d00407a10f35a0119bf521e00406352bfc601"
  + "1c00a2941a1d1953511d00407a10f35a0219bf521e00406352bfc601"

// The usual terms and `priced`, as 1976ffe wrote a list of them.
const list_of_stand_ins = "62"
  + "87e432623e953e97559265866deeeb1c00a2941a1d401953511d00407a10f35a0119bf521e00406352bfc601"
  + "87e432623e953e97559265866deeeb1c00a2941a1d430032641953511d00407a10f35a0319bf521e00406352bfc601"

// The bytes of a book whose `treaties` are these, in hex.
fn book_of(treaties: Str) -> List<u8> { codec.from_hex("814bd4{treaties}") else panic("not hex") }

test "terms that were saved before there were prices still open" {
  small = Terms { ..usual, retention: 1, limit: 5, last_day: usual.first_day }
  as_json = `{"terms":{"retention":1.00000000,"limit":5.00000000,"reinstatements":1,`
    + `"rate":0.125000000000,"first_day":"2027-01-01","last_day":"2027-01-01"}}`
  as_bytes = codec.from_hex(
    "8156d286e432953e97559265866deeeb1c00a2941a1d1953511b00e1f505011953511b0065cd1d"
  ) else panic("that's hex")
  expect json.try_decode<Nested>(as_json) == Nested { terms: small }
  expect bytes.try_decode<Nested>(as_bytes) == Nested { terms: small }
}

test "a book from before there were prices opens with none" {
  book = bytes.try_decode<Book<List<Terms>>>(book_of(list_before_prices)) else panic("it's lost")
  expect book.treaties == [usual, twice]

  for terms in book.treaties {
    var layer = Layer.new(terms)
    expect layer.settle(loss("2027-04-01", 4_000_000)).premium == 282_534.24657534
  }
}

test "it opens as an array, a queue or a list of lists too" {
  saved = book_of(list_before_prices)
  expect bytes.try_decode<Book<[Terms; 2]>>(saved)?.treaties == [usual, twice]
  expect bytes.try_decode<Book<Deque<Terms>>>(saved) is some(book)
    and book.treaties.map(terms => terms) == [usual, twice]

  nested = bytes.try_decode<Book<List<List<Terms>>>>(book_of("61{list_before_prices}"))
  expect nested?.treaties == [[usual, twice]]
}

test "a book that was saved through the stand-in keeps its prices" {
  book = bytes.try_decode<Book<List<Terms>>>(book_of(list_of_stand_ins)) else panic("it's lost")
  expect book.treaties == [usual, priced]
  expect bytes.try_decode<Book<List<Terms>>>(bytes.encode(book)) == book

  var layer = Layer.new(book.treaties[1])
  expect layer.settle(loss("2027-03-01", 4_000_000)).premium == 0
  expect layer.settle(loss("2027-04-01", 5_000_000)).premium == 94_178.08219178
}

// Terms as 53b4feb declared them.
data Unpriced {
  retention: Money,
  limit: Money,
  reinstatements: Int,
  rate: Rate,
  first_day: Date,
  last_day: Date,
}

fn Unpriced.of(terms: Terms) -> Unpriced {
  Terms { retention, limit, reinstatements, rate, first_day, last_day, .. } = terms
  Unpriced { retention, limit, reinstatements, rate, first_day, last_day }
}

// Terms as 1976ffe wrote them, which was as a record of these fields.
data StoodIn { terms: Terms }

data Fields {
  retention: Money,
  limit: Money,
  reinstatements: Int,
  rate: Rate,
  first_day: Date,
  last_day: Date,
  prices: List<Int>,
}

StoodIn is StandIn {
  fn stand_in(self) -> Fields {
    Terms { retention, limit, reinstatements, rate, first_day, last_day, prices } = @terms
    Fields { retention, limit, reinstatements, rate, first_day, last_day, prices }
  }

  fn from_stand_in(take _fields: Fields) -> StoodIn? { panic("it's only written") }
}

test "those two are written as their versions wrote them" {
  unpriced = Book { treaties: [usual, twice].map(Unpriced.of) }
  stood_in = Book { treaties: [usual, priced].map(terms => StoodIn { terms }) }
  expect bytes.encode(unpriced) == book_of(list_before_prices)
  expect bytes.encode(stood_in) == book_of(list_of_stand_ins)
}

type Status<T> = lapsed | in_force(T)

// Each thing that a program might keep its terms in.
data Holders<T: Key + Copy + Owned> {
  field: T,
  optional: T?,
  tuple: (Int, T),
  array: [T; 2],
  list: List<T>,
  queue: Deque<T>,
  set: Set<T>,
  map: Map<T, List<T>>,
  lists: List<List<T>>,
  optionals: List<T?>,
  cases: List<Status<T>>,
  records: List<Book<T>>,
  boxes: List<Box<T>>,
  frozens: List<Frozen<T>>,
}

Holders<T: Json> is Json
Holders<T: Bytes<For>> is Bytes

fn hold<T: Key + Copy + Owned>(
  all: List<Terms>,
  one: Terms,
  as_kept: fn(Terms) -> T,
) -> Holders<T> {
  list = all.map(as_kept)
  field = as_kept(one)
  var queue = Deque<T>()
  for each in list { queue.push_back(each) }

  Holders {
    field,
    optional: list.first(),
    tuple: (1, field),
    array: [field, list.last() else field],
    list,
    queue,
    set: Set.of(list),
    map: Map.of(list, each => (each, list)),
    lists: [list, [], [field]],
    optionals: list.map(each => some(each)),
    cases: list.map(each => Status.in_force(each)),
    records: list.map(each => Book { treaties: each }),
    boxes: list.map(each => Box.of(each)),
    frozens: list.map(each => Frozen.of(each)),
  }
}

test "terms from before prices open with none, whatever held them" (all: List<Terms>, one: Terms) {
  saved = hold(all, one, Unpriced.of)
  expected = hold(all, one, terms => Terms { ..terms, prices: [] })
  expect bytes.try_decode<Holders<Terms>>(bytes.encode(saved)) == expected
  expect json.decode_strict<Holders<Terms>>(json.encode(saved)) == expected
}

test "terms from the stand-in open the same, whatever held them" (all: List<Terms>, one: Terms) {
  saved = hold(all, one, terms => StoodIn { terms })
  expected = hold(all, one, terms => terms)
  expect bytes.try_decode<Holders<Terms>>(bytes.encode(saved)) == expected
  expect json.decode_strict<Holders<Terms>>(json.encode(saved)) == expected
  expect json.encode(expected) == json.encode(saved)
}

test "terms read back with their prices, whatever holds them" (all: List<Terms>, one: Terms) {
  saved = hold(all, one, terms => terms)
  expect bytes.try_decode<Holders<Terms>>(bytes.encode(saved)) == saved
  expect json.try_decode<Holders<Terms>>(json.encode(saved)) == saved
  expect json.decode_strict<Holders<Terms>>(json.encode(saved)) == saved
}
