// Reads treaties from CSV, which can't hold Terms themselves. This is the example in README.md.
import csv
import format
import reinstatement { Layer, Loss, Money, Rate, Terms }
import time { Date }

// This was `data Treaty { name: Text, terms: format.Flat<Terms> }`.
data Treaty {
  name: Text,
  retention: Money,
  limit: Money,
  reinstatements: Int,
  rate: Rate,
  first_day: Date,
  last_day: Date,
  others: format.Flat<Map<Text, Text>>,
} where others.value.is_empty(), "has a column that would be ignored, such as prices"

Treaty is csv.Csv

fn Treaty.terms(self) -> Terms {
  Treaty { retention, limit, reinstatements, rate, first_day, last_day, .. } = self
  Terms { retention, limit, reinstatements, rate, first_day, last_day }
}

const sheet = """
  name,retention,limit,reinstatements,rate,first_day,last_day
  X,1000000,5000000,1,0.125,2027-01-01,2027-12-31
  """

fn main() {
  for treaty in csv.decode<Treaty>(sheet, ',') {
    var layer = Layer.new(treaty.terms())
    paid = layer.settle(Loss { date: Date { year: 2027, month: 4, day: 1 }, amount: 4_000_000 })
    Console.print("{treaty.name}: {paid.premium}")  // X: 282534.24657534
  }
}
