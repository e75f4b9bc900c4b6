// Why a search that ends with `impossible` has missed no split.
//
// If some bulbs can be split at all, they can be split so that the first circuit has the heaviest
// bulb and no room for another. The search keeps every such filling that would work ahead of it.
// So when it has run out of fillings, none works.
part of packing

spec fn minus(left: [Int], filling: [Int]) -> [Int] {
  claim result.size == left.size
  claim every kind, count in left { result[kind] == count - count_at(filling, kind) }

  range_list(0, left.size).map(kind => count_at(left, kind) - count_at(filling, kind))
}

spec fn plus(left: [Int], filling: [Int]) -> [Int] {
  claim result.size == left.size
  claim every kind, count in left { result[kind] == count + count_at(filling, kind) }

  range_list(0, left.size).map(kind => count_at(left, kind) + count_at(filling, kind))
}

// The first `kinds` counts of the filling fit on a circuit, and that many bulbs are left.
spec fn Problem.can_start(self, filling: [Int], kinds: Int, left: [Int]) -> Bool {
  @is_counts(left)
    and filling.size == left.size
    and 0 <= kinds <= left.size
    and (every kind in 0..kinds { 0 <= filling[kind] <= left[kind] })
    and weigh(@loads, filling, kinds) <= @limit
}

// Each of these kinds has as many bulbs as would fit after those before it.
spec fn Problem.is_topped_up(self, filling: [Int], from: Int, to: Int, left: [Int]) -> Bool {
  every kind in from..to {
    count_at(filling, kind) == count_at(left, kind)
      or weigh(@loads, filling, kind + 1) + count_at(@loads, kind) > @limit
  }
}

spec fn is_heaviest(left: [Int], heaviest: Int) -> Bool {
  0 <= heaviest < left.size and left[heaviest] > 0 and every kind in 0..heaviest { left[kind] <= 0 }
}

spec fn Problem.waste(self, filling: [Int]) -> Int { @limit - weigh(@loads, filling, @loads.size) }

// These are the only fillings that a search has to try.
spec fn Problem.is_choice(self, filling: [Int], left: [Int]) -> Bool {
  @can_start(filling, @loads.size, left)
    and (every kind, load in @loads { load > @waste(filling) or filling[kind] == left[kind] })
    and every kind in 0..left.size {
      if is_heaviest(left, kind) { filling[kind] > 0 }
    }
}

spec fn Problem.works(self, filling: [Int], left: [Int], circuits: Int) -> Bool {
  @is_choice(filling, left) and not @needs(minus(left, filling), circuits)
}

spec fn Problem.is_thrifty(self, filling: [Int], left: [Int], circuits: Int) -> Bool {
  @waste(filling) * circuits <= circuits * @limit - weigh(@loads, left, @loads.size)
}

spec fn first_difference(a: [Int], b: [Int]) -> Int {
  claim 0 <= result <= a.size and every kind in 0..result { a[kind] == count_at(b, kind) }
  claim result == a.size or a[result] != count_at(b, result)

  range_list(0, a.size).find_where(kind => count_at(a, kind) != count_at(b, kind)) else a.size
}

// As the odometer counts down, it shows `a` before `b`.
spec fn is_above(a: [Int], b: [Int]) -> Bool {
  kind = first_difference(a, b)
  kind < a.size and a[kind] > count_at(b, kind)
}

spec fn Problem.is_first(self, filling: [Int], left: [Int]) -> Bool {
  @can_start(filling, @loads.size, left) and every other: Counts {
    if @is_choice(other, left) { not is_above(other, filling) }
  }
}

// The search is at this filling, or will come to it in this pass or the next.
spec fn Problem.is_ahead(
  self,
  filling: [Int],
  attempt: Attempt,
  left: [Int],
  circuits: Int,
) -> Bool {
  if @is_thrifty(filling, left, circuits) != attempt.is_thrifty { return attempt.is_thrifty }
  not is_above(filling, attempt.filling)
}

// No filling that works has been passed.
spec fn Problem.is_open(self, attempt: Attempt, left: [Int], circuits: Int) -> Bool {
  @can_start(attempt.filling, @loads.size, left) and every filling: Counts {
    if @works(filling, left, circuits) { @is_ahead(filling, attempt, left, circuits) }
  }
}

spec fn Problem.has_failed(self, attempt: Attempt, left: [Int], circuits: Int) -> Bool {
  not @works(attempt.filling, left, circuits)
    or @is_thrifty(attempt.filling, left, circuits) != attempt.is_thrifty
}

// The path's fillings take the bulbs down to `left`, and each of its attempts is open.
spec fn Problem.leads_to(self, path: [Attempt], left: [Int], bulbs: [Int], target: Int) -> Bool {
  decreases path.size

  latest = path.last() else return left == bulbs
  before = plus(left, latest.filling)
  @is_open(latest, before, target - path.size + 1)
    and @leads_to(path[..path.size - 1], before, bulbs, target)
}

spec fn Problem.is_remembered(self, too_few: Map<Counts, Int>) -> Bool {
  every left, circuits in too_few { @needs(left, circuits + 1) }
}

proof fn put_back_undoes(left: [Int], filling: [Int]) {
  claim plus(minus(left, filling), filling) == left
  claim minus(plus(left, filling), filling) == left
}

proof fn path_splits(problem: Problem, path: [Attempt], left: [Int], bulbs: [Int], target: Int) {
  require problem.leads_to(path, left, bulbs, target)
  decreases path.size
  claim left.size == bulbs.size
    and problem.splits(path.map(each => each.filling), minus(bulbs, left))

  if path.last() is some(latest) {
    spec earlier = path[..path.size - 1]
    path_splits(problem, earlier, plus(left, latest.filling), bulbs, target)
  }
}

proof fn backs_up(problem: Problem, path: [Attempt], left: [Int], bulbs: [Int], target: Int) {
  require problem.leads_to(path, left, bulbs, target), problem.needs(left, target - path.size + 1)
  claim if path.last() is some(latest) {
    problem.has_failed(latest, plus(left, latest.filling), target - path.size + 1)
  }
}

proof fn weigh_minus(weights: [Int], left: [Int], filling: [Int], kinds: Int) {
  require kinds <= left.size
  claim weigh(weights, minus(left, filling), kinds)
    == weigh(weights, left, kinds) - weigh(weights, filling, kinds)

  if kinds > 0 { weigh_minus(weights, left, filling, kinds - 1) }
}

proof fn weigh_with(weights: [Int], counts: [Int], kind: Int, count: Int, kinds: Int) {
  require 0 <= kind < counts.size
  claim weigh(weights, counts.with_item_at(kind, count), kinds)
    == weigh(weights, counts, kinds)
      + if kind < kinds { count_at(weights, kind) * (count - counts[kind]) } else { 0 }

  if kinds > 0 { weigh_with(weights, counts, kind, count, kinds - 1) }
}

proof fn wastes_too_much(problem: Problem, filling: [Int], left: [Int], circuits: Int) {
  spec kinds = problem.loads.size
  claim if problem.waste(filling) > circuits * problem.limit - weigh(problem.loads, left, kinds) {
    not problem.works(filling, left, circuits)
  }

  if left.size != kinds { return }
  weigh_minus(problem.loads, left, filling, kinds)
  needs_by_load(problem, minus(left, filling), circuits)
}

proof fn needs_by_load(problem: Problem, left: [Int], fewest: Int) {
  spec kinds = problem.loads.size

  require left.size == kinds

  claim if weigh(problem.loads, left, kinds) > (fewest - 1) * problem.limit {
    problem.needs(left, fewest)
  }

  prove every circuits: List<Counts> {
    if problem.holds(circuits, left) {
      weigh(problem.loads, left, kinds) <= circuits.size * problem.limit
    }
  } by {
    weight_is_placed(problem, circuits, left, problem.loads, kinds)
  }
}

// Of the choices that start as a topped-up filling does, it's the first.
proof fn none_is_above(problem: Problem, filling: [Int], from: Int, left: [Int]) {
  require problem.can_start(filling, problem.loads.size, left)
  require problem.is_topped_up(filling, from, problem.loads.size, left)
  claim every other: Counts {
    if problem.is_choice(other, left) and is_above(other, filling) {
      first_difference(other, filling) < from
    }
  } by {
    spec kind = first_difference(other, filling)
    weight_grows(problem.loads, other, kind + 1, problem.loads.size)
  }
}

proof fn can_restart(problem: Problem, before: [Int], after: [Int], kind: Int, left: [Int]) {
  require problem.can_start(before, problem.loads.size, left), 0 <= kind < before.size
  require before[kind] > 0, after == before.with_item_at(kind, before[kind] - 1)
  claim problem.can_start(after, kind + 1, left)
}

// A choice that comes after a filling has fewer of some kind that the odometer can count down.
proof fn differs_early(problem: Problem, filling: [Int], other: [Int], left: [Int], heaviest: Int) {
  require problem.can_start(filling, problem.loads.size, left), is_heaviest(left, heaviest)
  require problem.is_choice(other, left), not is_above(other, filling)

  spec kind = first_difference(other, filling)
  claim other == filling
    or (heaviest <= kind < left.size - 1 and filling[kind] > Int(kind == heaviest))
}

proof fn counts_down(
  problem: Problem,
  before: Attempt,
  after: Attempt,
  left: [Int],
  heaviest: Int,
  kind: Int,
) {
  require is_heaviest(left, heaviest), 0 <= kind < left.size, after.is_thrifty == before.is_thrifty
  require problem.can_start(before.filling, problem.loads.size, left)
  require problem.can_start(after.filling, problem.loads.size, left)
  require problem.is_topped_up(after.filling, kind + 1, problem.loads.size, left)
  require every earlier in 0..kind { after.filling[earlier] == before.filling[earlier] }
  require after.filling[kind] == before.filling[kind] - 1
  require every later in kind + 1..left.size - 1 { before.filling[later] <= Int(later == heaviest) }
  claim every circuits: Int {
    if problem.is_open(before, left, circuits) and problem.has_failed(before, left, circuits) {
      problem.is_open(after, left, circuits)
    }
  }

  none_is_above(problem, after.filling, kind + 1, left)
  prove every other: Counts {
    if problem.is_choice(other, left) and not is_above(other, before.filling) {
      other == before.filling or not is_above(other, after.filling)
    }
  } by {
    differs_early(problem, before.filling, other, left, heaviest)
  }
}

proof fn pass_ends(problem: Problem, before: Attempt, after: Attempt, left: [Int], heaviest: Int) {
  require is_heaviest(left, heaviest), not after.is_thrifty
  require problem.can_start(before.filling, problem.loads.size, left)
  require problem.can_start(after.filling, problem.loads.size, left)
  require problem.is_topped_up(after.filling, 0, problem.loads.size, left)
  require every kind in heaviest..left.size - 1 { before.filling[kind] <= Int(kind == heaviest) }
  claim every circuits: Int {
    if problem.is_open(before, left, circuits) and problem.has_failed(before, left, circuits) {
      if before.is_thrifty {
        problem.is_open(after, left, circuits)
      } else {
        problem.needs(left, circuits + 1)
      }
    }
  } by {
    none_is_above(problem, after.filling, 0, left)
    prove every other: Counts {
      if problem.is_choice(other, left) and not is_above(other, before.filling) {
        other == before.filling
      }
    } by {
      differs_early(problem, before.filling, other, left, heaviest)
    }

    if not before.is_thrifty { nothing_works(problem, left, heaviest, circuits) }
  }
}

// Any split has a circuit with the heaviest bulb, and the others hold the rest.
proof fn nothing_works(problem: Problem, left: [Int], heaviest: Int, circuits: Int) {
  require problem.is_counts(left), is_heaviest(left, heaviest)
  require every filling: Counts { not problem.works(filling, left, circuits) }
  claim problem.needs(left, circuits + 1)

  prove every split: List<Counts> {
    if problem.holds(split, left) { split.size > circuits }
  } by {
    if split.find_where(each => count_at(each, heaviest) > 0) is some(at) {
      no_circuit_works(problem, split[at], left, heaviest, circuits)
      others_hold_rest(problem, split, at, left)
    }
  }
}

proof fn others_hold_rest(problem: Problem, split: [Counts], at: Int, left: [Int]) {
  require problem.holds(split, left), 0 <= at < split.size
  claim problem.holds(split.without(at), minus(left, split[at]))
}

// Emptying the places that no bulb is left for, and then adding any bulb that fits, makes a choice.
proof fn no_circuit_works(
  problem: Problem,
  circuit: [Int],
  left: [Int],
  heaviest: Int,
  circuits: Int,
) {
  require problem.is_counts(left), is_heaviest(left, heaviest)
  require every filling: Counts { not problem.works(filling, left, circuits) }
  require problem.fits(circuit), circuit[heaviest] > 0
  decreases (
    range_list(0, left.size).count(kind => count_at(circuit, kind) > count_at(left, kind)),
    problem.waste(circuit),
  )
  claim problem.needs(minus(left, circuit), circuits)

  spec kinds = range_list(0, left.size)
  if kinds.find_where(kind => count_at(circuit, kind) > count_at(left, kind)) is some(kind) {
    spec trimmed = circuit.with_item_at(kind, left[kind])
    weigh_with(problem.loads, circuit, kind, left[kind], left.size)
    no_circuit_works(problem, trimmed, left, heaviest, circuits)
  } else if kinds.find_where(
    kind => count_at(circuit, kind) < count_at(left, kind)
      and count_at(problem.loads, kind) <= problem.waste(circuit)
  ) is some(kind) {
    spec fuller = circuit.with_item_at(kind, circuit[kind] + 1)
    no_circuit_works(problem, fuller, left, heaviest, circuits)
    needs_as_many(problem, minus(left, fuller), minus(left, circuit), circuits)
  } else {
    prove problem.is_choice(circuit, left)
    prove not problem.works(circuit, left, circuits)
  }
}

proof fn needs_as_many(problem: Problem, fewer: [Int], more: [Int], fewest: Int) {
  require fewer.size == more.size, every kind, count in fewer { count <= max(more[kind], 0) }
  require problem.needs(fewer, fewest)
  claim problem.needs(more, fewest)
}
