// Why no split has fewer circuits than `lower_bound` says.
//
// Give each kind of bulb a weight, such that no circuit that fits weighs more than some capacity.
// Then the circuits number at least the bulbs' whole weight over that capacity.
part of packing

// These three lists have a weight for each kind. `last` is the lightest kind that's counted.
spec fn Problem.loners(self, last: Int) -> [Int] {
  claim result.size == @loads.size
  claim every kind, load in @loads {
    result[kind] == if load + count_at(@loads, last) > @limit { 1 } else { 0 }
  }

  @loads.map(load => if load + count_at(@loads, last) > @limit { 1 } else { 0 })
}

spec fn Problem.can_share(self, bulbs: [Int], last: Int, kind: Int) -> Bool {
  count_at(@loads, kind) + count_at(@loads, last) <= @limit and count_at(bulbs, kind) > 0
}

spec fn Problem.sharers(self, bulbs: [Int], last: Int) -> [Int] {
  claim result.size == @loads.size
  claim every kind in 0..@loads.size {
    result[kind] == if @can_share(bulbs, last, kind) { 1 } else { 0 }
  }

  range_list(0, @loads.size).map(kind => if @can_share(bulbs, last, kind) { 1 } else { 0 })
}

spec fn Problem.shared_loads(self, bulbs: [Int], last: Int) -> [Int] {
  claim result.size == @loads.size
  claim every kind, load in @loads {
    result[kind] == if @can_share(bulbs, last, kind) { load } else { 0 }
  }

  range_list(0, @loads.size)
    .map(kind => if @can_share(bulbs, last, kind) { count_at(@loads, kind) } else { 0 })
}

spec fn divides(divisor: Int, weights: [Int], kinds: Int) -> Bool {
  divisor > 0 and every kind in 0..kinds { count_at(weights, kind) % divisor == 0 }
}

proof fn bound_holds(problem: Problem, bulbs: [Int], last: Int, divisor: Int, bound: Int) {
  require 0 <= last < problem.loads.size, 0 < divisor <= problem.loads[last]
  require divides(divisor, problem.shared_loads(bulbs, last), last + 1)

  spec alone = weigh(problem.loners(last), bulbs, last + 1)
  spec count = weigh(problem.sharers(bulbs, last), bulbs, last + 1)
  spec total = weigh(problem.shared_loads(bulbs, last), bulbs, last + 1)
  spec most_bulbs = problem.limit / problem.loads[last]
  spec most_load = problem.limit - problem.limit % divisor

  require (bound - alone - 1) * most_bulbs < count or (bound - alone - 1) * most_load < total

  claim if problem.is_counts(bulbs) { problem.needs(bulbs, bound) }

  if not problem.is_counts(bulbs) { return }
  prove every circuit: Counts {
    if problem.fits(circuit) {
      is_within(problem.loners(last), problem.sharers(bulbs, last), most_bulbs, circuit, last + 1)
        and is_within(
          problem.loners(last),
          problem.shared_loads(bulbs, last),
          most_load,
          circuit,
          last + 1,
        )
    }
  } by {
    one_circuit(problem, bulbs, last, divisor, circuit)
  }

  by_weight(
    problem,
    bulbs,
    problem.loners(last),
    problem.sharers(bulbs, last),
    most_bulbs,
    last + 1,
    bound,
  )
  by_weight(
    problem,
    bulbs,
    problem.loners(last),
    problem.shared_loads(bulbs, last),
    most_load,
    last + 1,
    bound,
  )
}

// A loner takes up a circuit's whole capacity.
spec fn is_within(loners: [Int], shares: [Int], capacity: Int, circuit: [Int], kinds: Int) -> Bool {
  capacity * weigh(loners, circuit, kinds) + weigh(shares, circuit, kinds) <= capacity
}

proof fn one_circuit(problem: Problem, bulbs: [Int], last: Int, divisor: Int, circuit: [Int]) {
  require 0 <= last < problem.loads.size, problem.fits(circuit)
  require divides(divisor, problem.shared_loads(bulbs, last), last + 1)
  claim is_within(
    problem.loners(last),
    problem.sharers(bulbs, last),
    problem.limit / problem.loads[last],
    circuit,
    last + 1,
  )
  claim is_within(
    problem.loners(last),
    problem.shared_loads(bulbs, last),
    problem.limit - problem.limit % divisor,
    circuit,
    last + 1,
  )

  parts_of_load(problem, bulbs, last, circuit, last + 1)
  weight_grows(problem.loads, circuit, last + 1, problem.loads.size)
  weight_divides(divisor, problem.shared_loads(bulbs, last), circuit, last + 1)
  spec alone = weigh(problem.loners(last), circuit, last + 1)
  prove alone <= 1
}

proof fn parts_of_load(problem: Problem, bulbs: [Int], last: Int, circuit: [Int], kinds: Int) {
  require 0 <= last < problem.loads.size, 0 <= kinds <= last + 1, problem.is_counts(circuit)
  require every kind in 0..=last { problem.loads[kind] >= problem.loads[last] }

  spec lightest = problem.loads[last]
  spec alone = weigh(problem.loners(last), circuit, kinds)
  spec count = weigh(problem.sharers(bulbs, last), circuit, kinds)
  spec total = weigh(problem.shared_loads(bulbs, last), circuit, kinds)
  claim alone >= 0 and count >= 0 and total >= count * lightest and (count > 0 or total == 0)
  claim weigh(problem.loads, circuit, kinds)
    >= total + alone * max(lightest, problem.limit - lightest + 1)
  if kinds > 0 { parts_of_load(problem, bulbs, last, circuit, kinds - 1) }
}

proof fn weight_grows(weights: [Int], counts: [Int], fewer: Int, kinds: Int) {
  require 0 <= fewer <= kinds
  require every weight in weights { weight >= 0 }, every count in counts { count >= 0 }
  claim weigh(weights, counts, fewer) <= weigh(weights, counts, kinds)

  if fewer < kinds { weight_grows(weights, counts, fewer, kinds - 1) }
}

proof fn weight_divides(divisor: Int, weights: [Int], counts: [Int], kinds: Int) {
  require divides(divisor, weights, kinds)
  claim weigh(weights, counts, kinds) % divisor == 0

  if kinds > 0 { weight_divides(divisor, weights, counts, kinds - 1) }
}

proof fn by_weight(
  problem: Problem,
  bulbs: [Int],
  loners: [Int],
  shares: [Int],
  capacity: Int,
  kinds: Int,
  bound: Int,
) {
  require capacity > 0, 0 <= kinds <= bulbs.size
  require every weight in loners { weight >= 0 }, every weight in shares { weight >= 0 }
  require every circuit: Counts {
    if problem.fits(circuit) { is_within(loners, shares, capacity, circuit, kinds) }
  }

  claim if (bound - weigh(loners, bulbs, kinds) - 1) * capacity < weigh(shares, bulbs, kinds) {
    problem.needs(bulbs, bound)
  }

  prove every circuits: List<Counts> {
    if problem.holds(circuits, bulbs) {
      capacity * weigh(loners, bulbs, kinds) + weigh(shares, bulbs, kinds)
        <= capacity * circuits.size
    }
  } by {
    // The circuits carry all of both weights, and each is within the capacity.
    weight_is_placed(problem, circuits, bulbs, loners, kinds)
    weight_is_placed(problem, circuits, bulbs, shares, kinds)
    all_within(circuits, loners, shares, capacity, kinds)
  }
}

proof fn all_within(circuits: [Counts], loners: [Int], shares: [Int], capacity: Int, kinds: Int) {
  require every circuit in circuits { is_within(loners, shares, capacity, circuit, kinds) }
  claim capacity * circuits.sum(each => weigh(loners, each, kinds))
      + circuits.sum(each => weigh(shares, each, kinds))
    <= capacity * circuits.size

  if circuits.size > 0 {
    all_within(circuits[..circuits.size - 1], loners, shares, capacity, kinds)
  }
}

proof fn weight_is_placed(
  problem: Problem,
  circuits: [Counts],
  bulbs: [Int],
  weights: [Int],
  kinds: Int,
) {
  require problem.holds(circuits, bulbs),
    0 <= kinds <= bulbs.size,
    every weight in weights { weight >= 0 }
  claim weigh(weights, bulbs, kinds) <= circuits.sum(each => weigh(weights, each, kinds))

  if kinds > 0 {
    weight_is_placed(problem, circuits, bulbs, weights, kinds - 1)
    one_more_kind(circuits, weights, kinds)
  }
}

proof fn one_more_kind(circuits: [Counts], weights: [Int], kinds: Int) {
  require kinds > 0
  claim circuits.sum(each => weigh(weights, each, kinds))
    == circuits.sum(each => weigh(weights, each, kinds - 1))
      + count_at(weights, kinds - 1) * circuits.sum(each => count_at(each, kinds - 1))

  if circuits.size > 0 { one_more_kind(circuits[..circuits.size - 1], weights, kinds) }
}
