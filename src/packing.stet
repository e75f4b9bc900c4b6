// Splits a group of bulbs by electrical load, into as few circuits as it can.
//
// That's bin packing. A group has many bulbs but few different loads, so this works on a count of
// each load. A greedy split usually meets the lower bound, and a search takes over if it doesn't.
// If there are too many bulbs for that to finish, pricing.stet works out most of the circuits.
part pricing, bound_proof, search_proof, pricing_proof

import ./design { Milliwatts }

// The problem is NP-hard, so a search gives up after this many more tries than it has circuits.
const usual_effort = 200_000

// A search's bounds make at most this many passes, so that a try's time doesn't grow as the square
// of the number of kinds.
const most_passes = 32

// How many bulbs there are of each of the problem's loads.
pub type Counts = List<Int>

// The loads go from the heaviest to the lightest.
pub data Problem { limit: Milliwatts, loads: List<Milliwatts> }
  where loads.all(load => load <= limit)
    and every kind in 1..loads.size { loads[kind - 1] >= loads[kind] }

// No split has fewer than `at_least` circuits. That's how many there are, unless a search gave up.
pub data Packing { circuits: List<Counts>, at_least: Int }

type Outcome = found(List<Counts>) | impossible | gave_up

// A search first tries the fillings that waste no more than their share of the spare capacity,
// and then the rest.
type Attempt { filling: Counts, is_thrifty: Bool = true }

pub spec fn count_at(counts: [Int], kind: Int) -> Int { counts.get(kind) else 0 }

// Adds up the first `kinds` kinds of bulb, given a weight for each kind.
pub spec fn weigh(weights: [Int], counts: [Int], kinds: Int) -> Int {
  if kinds <= 0 { return 0 }
  weigh(weights, counts, kinds - 1) + count_at(weights, kinds - 1) * count_at(counts, kinds - 1)
}

pub spec fn Problem.is_counts(self, counts: [Int]) -> Bool {
  counts.size == @loads.size and every count in counts { count >= 0 }
}

pub spec fn Problem.fits(self, circuit: [Int]) -> Bool {
  @is_counts(circuit) and weigh(@loads, circuit, @loads.size) <= @limit
}

// No circuit is overloaded, and there's a place for every bulb.
pub spec fn Problem.holds(self, circuits: [Counts], bulbs: [Int]) -> Bool {
  (every circuit in circuits { @fits(circuit) })
    and every kind, count in bulbs { circuits.sum(each => count_at(each, kind)) >= count }
}

// The same, with no place to spare.
pub spec fn Problem.splits(self, circuits: [Counts], bulbs: [Int]) -> Bool {
  (every circuit in circuits { @fits(circuit) })
    and every kind, count in bulbs { circuits.sum(each => count_at(each, kind)) == count }
}

// No split of these bulbs, however it's found, has fewer circuits than `fewest`.
pub spec fn Problem.needs(self, bulbs: [Int], fewest: Int) -> Bool {
  opaque
  every circuits: List<Counts> {
    if @holds(circuits, bulbs) { circuits.size >= fewest }
  }
}

pub fn Problem.pack(self, bulbs: Counts, effort: Int = usual_effort) -> Packing {
  require bulbs.size == @loads.size, bulbs.all(count => count >= 0)
  claim @splits(result.circuits, bulbs)
  claim @needs(bulbs, result.at_least)

  found = @pack_by_search(bulbs, effort)
  if found.circuits.size == found.at_least {
    found
  } else {
    @improve_by_price(found, bulbs, effort)
  }
}

fn Problem.pack_by_search(self, bulbs: Counts, effort: Int) -> Packing {
  proved require @is_counts(bulbs)
  claim @splits(result.circuits, bulbs)
  claim @needs(bulbs, result.at_least)

  var best = Packing { circuits: @greedy(bulbs), at_least: @lower_bound(bulbs) }
  var low = best.at_least, target = best.at_least
  while low < best.circuits.size {
    match @search(copy bulbs, target, effort) {
      :found(circuits) => best.circuits = circuits
      :impossible => (low, best.at_least) = (target + 1, target + 1)
      :gave_up => low = target + 1
    }

    target = (low + best.circuits.size) / 2
  }

  best
}

fn Problem.load_of(self, bulbs: [Int]) -> Int {
  claim result == weigh(@loads, bulbs, @loads.size)

  weight_of(@loads, bulbs)
}

fn weight_of(weights: [Int], counts: [Int]) -> Int {
  claim result == weigh(weights, counts, weights.size)

  var total = 0
  for kind, weight in weights { total += weight * counts[kind] }
  total
}

// This makes a pass for each kind that has bulbs, or with a stride, for just some of them.
fn Problem.lower_bound(self, bulbs: [Int], stride: Int = 1) -> Int {
  claim if @is_counts(bulbs) { @needs(bulbs, result) }

  var bound = 0, next = @loads.size
  for last in reverse 0..@loads.size {
    if bulbs[last] == 0 or last > next { continue }
    bound = max(bound, @bound_down_to(bulbs, last))
    next = last - stride
  }

  bound
}

// This ignores the bulbs that are lighter than kind `last`. Those that are too heavy to share a
// circuit with that kind take one each. A circuit holds only so many of the others, and they can
// fill it only to a multiple of their common divisor.
fn Problem.bound_down_to(self, bulbs: [Int], last: Int) -> Int {
  claim if @is_counts(bulbs) { @needs(bulbs, result) }

  lightest = @loads[last]
  var alone = 0, count = 0, total = 0, divisor: Int = lightest
  for kind, load in @loads[..last + 1] {
    invariant alone == weigh(@loners(last), bulbs, kind)
    invariant count == weigh(@sharers(bulbs, last), bulbs, kind)
    invariant total == weigh(@shared_loads(bulbs, last), bulbs, kind)
    invariant 0 < divisor <= lightest and divides(divisor, @shared_loads(bulbs, last), kind)

    if load + lightest > @limit {
      alone += bulbs[kind]
    } else if bulbs[kind] > 0 {
      count += bulbs[kind]
      total += bulbs[kind] * load
      divisor = divisor.gcd(load)
    }
  }

  sharing = max(count.ceil_div(@limit / lightest), total.ceil_div(@limit - @limit % divisor))
  proof bound_holds(self, bulbs, last, divisor, alone + sharing)
  alone + sharing
}

// Keeps the kinds before `from`, and takes as many as will fit of each of the others in turn.
fn Problem.top_up(self, edit filling: [Int], from: Int, left: [Int]) {
  claim if @can_start(old filling, from, left) {
    @is_topped_up(filling, from, @loads.size, left) and @can_start(filling, @loads.size, left)
  }

  claim every kind in 0..from { count_at(filling, kind) == count_at(old filling, kind) }

  spec is_valid = @can_start(filling, from, left)
  var room: Int = @limit
  for kind, load in @loads {
    invariant room == @limit - weigh(@loads, filling, kind)
    invariant if is_valid { @can_start(filling, max(from, kind), left) }
    invariant if is_valid { @is_topped_up(filling, from, kind, left) }

    if kind >= from { filling[kind] = min(left[kind], room / load) }
    room -= filling[kind] * load
  }
}

fn Problem.first_filling(self, left: [Int]) -> Counts {
  claim if @is_counts(left) { @is_first(result, left) }

  var filling = List.filled(left.size, 0)
  @top_up(edit filling, 0, left)
  proof if @is_counts(left) { none_is_above(self, filling, 0, left) }
  filling
}

// First fit decreasing, a circuit at a time.
fn Problem.greedy(self, take left: Counts) -> List<Counts> {
  proved require @is_counts(left)
  claim @splits(result, old left)

  var circuits = List<Counts>()
  while left.any(count => count > 0) {
    invariant @is_counts(left) and @splits(circuits, minus(old left, left))

    filling = @first_filling(left)
    take_out(edit left, filling)
    circuits.push(filling)
  }

  circuits
}

// Looks for a split into at most `target` circuits, depth first.
fn Problem.search(self, take left: Counts, target: Int, effort: Int) -> Outcome {
  proved require @is_counts(left)
  claim if result is :found(circuits) { @splits(circuits, old left) }
  claim if result is :impossible { @needs(old left, target + 1) }

  spec bulbs = left
  var path = List<Attempt>(), attempt = Attempt { filling: @first_filling(left) }
  var too_few = Map<Counts, Int>()  // The most circuits that have proved too few for these bulbs.
  stride = left.size.ceil_div(most_passes)
  for _ in 0..effort + target {
    invariant @leads_to(path, left, bulbs, target) and @is_remembered(too_few)
    invariant @is_open(attempt, left, target - path.size)

    spec here = left
    if @is_promising(attempt, left, target - path.size) {
      take_out(edit left, attempt.filling)
      proof put_back_undoes(here, attempt.filling)
      if left.all(count => count == 0) {
        proof path_splits(self, path + [attempt], left, bulbs, target)
        return :found(path.map(each => each.filling) + [attempt.filling])
      }

      spare = target - path.size - 1
      if @lower_bound(left, stride) <= spare and (too_few.get(left) else 0) < spare {
        path.push(replace(edit attempt, Attempt { filling: @first_filling(left) }))
        continue
      }

      // Either the bound or an earlier visit shows that the spare circuits are too few.
      prove @needs(left, spare + 1)
      put_back(edit left, attempt.filling)
    }

    while not @advance(edit attempt, left) {
      invariant @is_open(attempt, left, target - path.size)
      invariant @has_failed(attempt, left, target - path.size)

      // No filling works here, so the one that led here has failed too.
      prove @needs(left, target - path.size + 1)
      proof backs_up(self, path, left, bulbs, target)
      too_few[left] = target - path.size
      attempt = path.pop() else return :impossible
      put_back(edit left, attempt.filling)
    }

    prove @is_open(attempt, left, target - path.size)
  }

  :gave_up
}

fn take_out(edit left: [Int], filling: [Int]) {
  claim left == minus(old left, filling)

  for kind, count in filling { left[kind] -= count }
}

fn put_back(edit left: [Int], filling: [Int]) {
  claim left == plus(old left, filling)

  for kind, count in filling { left[kind] += count }
}

// A filling that has room for another bulb is never needed, since adding that bulb can't hurt.
fn Problem.is_promising(self, attempt: Attempt, left: [Int], circuits: Int) -> Bool {
  claim result or @has_failed(attempt, left, circuits)

  waste = @limit - @load_of(attempt.filling)
  slack = circuits * @limit - @load_of(left)
  proof wastes_too_much(self, attempt.filling, left, circuits)
  if waste > slack or attempt.is_thrifty != (waste * circuits <= slack) { return false }
  for kind, load in @loads {
    if load <= waste and attempt.filling[kind] < left[kind] { return false }
  }

  true
}

// Counts the filling down like an odometer, and returns false when both passes are over. The
// heaviest bulb that's left has to go somewhere, so every filling has it.
fn Problem.advance(self, edit attempt: Attempt, left: [Int]) -> Bool {
  proved require @can_start(attempt.filling, @loads.size, left)
  claim every circuits: Int {
    if @is_open(old attempt, left, circuits) and @has_failed(old attempt, left, circuits) {
      if result { @is_open(attempt, left, circuits) } else { @needs(left, circuits + 1) }
    }
  }

  heaviest = left.find_where(count => count > 0) else panic("a search ends when no bulb is left")
  for kind in reverse heaviest..left.size - 1 {
    if attempt.filling[kind] > Int(kind == heaviest) {
      attempt.filling[kind] -= 1
      proof can_restart(self, (old attempt).filling, attempt.filling, kind, left)
      @top_up(edit attempt.filling, kind + 1, left)
      proof counts_down(self, old attempt, attempt, left, heaviest, kind)
      return true
    }
  }

  @top_up(edit attempt.filling, 0, left)
  proof pass_ends(self, old attempt, Attempt { ..attempt, is_thrifty: false }, left, heaviest)
  replace(edit attempt.is_thrifty, false)
}
