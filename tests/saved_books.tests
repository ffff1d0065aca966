// Books of treaties that earlier versions of the package saved. Commit 53b4feb had no prices, and
// 1976ffe wrote terms through a stand-in.
import bytes { Bytes }
import codec
import reinstatement { Layer, Loss, Money, Terms }
import time { Date }

data Book<Treaties> { treaties: Treaties }
Book<Treaties: Bytes<For>> is Bytes

const usual = Terms {
  retention: 1_000_000,
  limit: 5_000_000,
  reinstatements: 1,
  rate: 0.125,
  first_day: Date { year: 2027, month: 1, day: 1 },
  last_day: Date { year: 2027, month: 12, day: 31 },
}

const twice = Terms { ..usual, reinstatements: 2 }
const priced = Terms { ..usual, reinstatements: 3, prices: [0, 50, 100] }

// The usual terms and `twice`, as 53b4feb wrote a list of them.
const list_before_prices = "a206e432953e97559265866deeeb"
  + "1c00a2941a1d1953511d00407a10f35a0119bf521e00406352bfc601"
  + "1c00a2941a1d1953511d00407a10f35a0219bf521e00406352bfc601"

// The usual terms and `priced`, as 1976ffe wrote a list of them.
const list_of_stand_ins = "62"
  + "87e432623e953e97559265866deeeb1c00a2941a1d401953511d00407a10f35a0119bf521e00406352bfc601"
  + "87e432623e953e97559265866deeeb1c00a2941a1d430032641953511d00407a10f35a0319bf521e00406352bfc601"

// The bytes of a book whose `treaties` are these, in hex.
fn book_of(treaties: Str) -> List<u8> { codec.from_hex("814bd4{treaties}") else panic("not hex") }

fn Layer.premium_on_first(edit self, month: Int, amount: Money) -> Money {
  date = Date.of(2027, month, 1) else panic("not a month")
  @settle(Loss { date, amount }).premium
}

test "a book from before there were prices opens with none" {
  book = bytes.try_decode<Book<List<Terms>>>(book_of(list_before_prices)) else panic("it's lost")
  expect book.treaties == [usual, twice]

  for terms in book.treaties {
    var layer = Layer.new(terms)
    expect layer.premium_on_first(month: 4, amount: 4_000_000) == 282_534.24657534
  }
}

test "it opens as an array, a queue or a list of lists too" {
  saved = book_of(list_before_prices)
  expect bytes.try_decode<Book<[Terms; 2]>>(saved)?.treaties == [usual, twice]
  expect bytes.try_decode<Book<Deque<Terms>>>(saved) is some(book)
    and book.treaties.map(terms => terms) == [usual, twice]

  nested = bytes.try_decode<Book<List<List<Terms>>>>(book_of("61{list_before_prices}"))
  expect nested?.treaties == [[usual, twice]]
}

test "a book that was saved through the stand-in keeps its prices" {
  book = bytes.try_decode<Book<List<Terms>>>(book_of(list_of_stand_ins)) else panic("it's lost")
  expect book.treaties == [usual, priced]
  expect bytes.try_decode<Book<List<Terms>>>(bytes.encode(book)) == book

  var layer = Layer.new(book.treaties[1])
  expect layer.premium_on_first(month: 3, amount: 4_000_000) == 0
  expect layer.premium_on_first(month: 4, amount: 5_000_000) == 94_178.08219178
}
