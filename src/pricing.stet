// Packs a group that's too large to search, by putting a price on each kind of bulb.
//
// Whatever the prices, the circuits number at least the bulbs' whole worth over that of the dearest
// filling. And while that filling is worth more than a circuit, it improves the mix, which gives
// new prices. At the end the bound meets the mix, whose whole circuits leave few bulbs over.
part of packing

import ./relaxation { Batch, Mix, Price, circuit_price }

// These keep a group's pricing to 32 MB, and to about half a second.
const most_worths = 1 << 22
const pricing_effort = 1 << 29

// This stops a mix that goes round in circles, as ties or rounding errors could make it.
const rounds_per_kind = 20

// The bulbs that are left over may not share circuits well. Then the search gets another go, with
// those of one more circuit from each batch, up to this many.
const most_held_back = 3

type Priced { batches: List<Batch>, at_least: Int }

fn Problem.improve_by_price(self, take best: Packing, bulbs: Counts, effort: Int) -> Packing {
  proved require @is_counts(bulbs), @splits(best.circuits, bulbs), @needs(bulbs, best.at_least)
  claim @splits(result.circuits, bulbs) and @needs(bulbs, result.at_least)

  priced = @price(bulbs) else return best
  best.at_least = max(best.at_least, priced.at_least)
  for held_back in 0..most_held_back + 1 {
    if best.circuits.size == best.at_least { break }
    circuits = @round_down(priced.batches, held_back, copy bulbs, effort)
    if circuits.size < best.circuits.size { best.circuits = circuits }
  }

  best
}

// Builds each batch's whole circuits, and searches for a split of the bulbs that are left.
fn Problem.round_down(
  self,
  batches: [Batch],
  held_back: Int,
  take left: Counts,
  effort: Int,
) -> List<Counts> {
  proved require @is_counts(left)
  claim @splits(result, old left)

  var circuits = List<Counts>()
  for batch in batches {
    invariant @is_counts(left) and @splits(circuits, minus(old left, left))

    for _ in held_back..batch.circuits.to_int_clamped() {
      if not @can_take(batch.filling, left) { break }  // A float may be a little too high.
      take_out(edit left, batch.filling)
      circuits.push(batch.filling)
    }
  }

  circuits + @pack_by_search(left, effort).circuits
}

fn Problem.can_take(self, filling: [Int], left: [Int]) -> Bool {
  claim if result { @can_start(filling, @loads.size, left) }
  proved require @is_counts(left)

  for kind, count in filling {
    if not 0 <= count <= left[kind] { return false }
  }

  filling.size == @loads.size and @load_of(filling) <= @limit
}

// Returns none if the loads are too many, or too finely graded, for that to be quick.
fn Problem.price(self, bulbs: [Int]) -> Priced? {
  proved require @is_counts(bulbs)
  claim if result is some(priced) { @needs(bulbs, priced.at_least) }

  var unit: Int = try @loads.first()
  for load in @loads { unit = unit.gcd(load) }
  (sizes, room) = (@loads.map(load => load / unit), @limit / unit)
  rounds = min(rounds_per_kind * sizes.size, pricing_effort / sizes.size / (room + sizes.size))
  if room >= most_worths or rounds < sizes.size { return none }

  var mix = Mix(bulbs), at_least = 0
  for _ in 0..rounds {
    prices = mix.prices()
    worths = worths_up_to(room, sizes, prices)
    dearest = worths[room]
    bound = weight_of(prices, bulbs).ceil_div(max(dearest, 1))
    proof price_bound_holds(self, bulbs, unit, sizes, prices, worths, bound)
    at_least = max(at_least, bound)
    if dearest <= circuit_price { break }
    mix.bring_in(dearest_filling(worths, sizes, prices))
  }

  Priced { batches: mix.batches, at_least }
}

// For each space from 0 to `room`, the most that the bulbs which fit in it can be worth.
fn worths_up_to(room: Int, sizes: [Int], prices: [Price]) -> List<Int> {
  require room >= 0, sizes.all(size => size > 0), prices.size == sizes.size
  claim result.size == room + 1 and are_worths(result, sizes, prices)

  var worths = List<Int>()
  for space in 0..room + 1 {
    var most = 0
    for kind, size in sizes {
      if size <= space { most = max(most, worths[space - size] + prices[kind]) }
    }

    worths.push(most)
  }

  worths
}

fn dearest_filling(worths: [Int], sizes: [Int], prices: [Price]) -> Counts {
  var filling = List.filled(sizes.size, 0), space = worths.size - 1
  for kind, size in sizes {
    if prices[kind] == 0 { continue }
    while size <= space and worths[space] == worths[space - size] + prices[kind] {
      filling[kind] += 1
      space -= size
    }
  }

  filling
}
