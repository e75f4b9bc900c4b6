// Splits a group of bulbs as if a fraction of a circuit could be built, by the simplex method.
//
// This works in floats, so it only proposes. Packing checks the circuits that it takes from here,
// and its bound is true whatever the prices are.

pub const circuit_price = 1 << 30

// Any price above a circuit's marks a bargain, so the highest ones can be cut off.
const highest_price = 2 * circuit_price
pub type Price = Int where 0 <= it <= highest_price

// Anything smaller is taken to be a rounding error.
const tolerance = 1e-9

// A number of circuits that each have `filling[kind]` bulbs of each kind.
pub data Batch { filling: List<Int>, circuits: F64 }

// There are as many batches as kinds, and together they have just the group's bulbs. A bulb of one
// kind is the same as `inverse[batch][kind]` circuits of each batch.
pub type Mix { pub readonly batches: List<Batch>, inverse: List<List<F64>> }

// To start with, each bulb has a circuit to itself.
pub fn Mix.new(bulbs: [Int]) -> Mix {
  batches = List.filled_by(bulbs.size, kind => Batch {
    filling: List.filled_by(bulbs.size, other => Int(other == kind)),
    circuits: F64(bulbs[kind]),
  })

  inverse = batches.map(batch => batch.filling.map(count => F64(count)))
  Mix { batches, inverse }
}

// At these prices, each batch's filling is worth one circuit. One that's worth more is a bargain.
// A kind whose price would be negative gets 0, and has to be left out of a bargain.
pub fn Mix.prices(self) -> List<Price> {
  List.filled_by(@batches.size, kind => {
    (@inverse.sum(row => row[kind]) * F64(circuit_price)).to_int_clamped(0, highest_price)
  })
}

// Moves bulbs onto circuits with this filling until some batch is used up, and replaces that one.
pub fn Mix.bring_in(edit self, take filling: List<Int>) {
  require filling.any(count => count > 0)

  rates = @inverse.map(row => dot(row, filling))
  var leaving = 0, circuits = F64.infinity()
  for at, rate in rates {
    if rate > tolerance and @batches[at].circuits / rate < circuits {
      (leaving, circuits) = (at, @batches[at].circuits / rate)
    }
  }

  if circuits == F64.infinity() { panic("the bulbs have to come from some batch") }
  new_row = @inverse[leaving].map(each => each / rates[leaving])
  for at, rate in rates {
    @batches[at].circuits -= rate * circuits
    for kind, each in new_row { @inverse[at][kind] -= rate * each }
  }

  @batches[leaving] = Batch { filling, circuits }
  @inverse[leaving] = new_row
}

fn dot(row: [F64], filling: [Int]) -> F64 {
  var total = 0.0
  for kind, count in filling { total += row[kind] * F64(count) }
  total
}
