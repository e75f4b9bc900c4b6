// The trades are tested as a part of the whole sharing, in sharing.tests.
import random
import ./sharing { Problem, plain_heaviest_first, random_problem }

test "placing the heaviest first breaks ties toward the earlier circuit and feed" (seed: u64) {
  var rng = random.new(seed)
  drawn = random_problem(edit rng, 4, 20)
  problem = Problem { ..drawn, ties: List.filled(drawn.loads.size, none) }
  board = place_heaviest_first(problem.ratings.map(rating => Meter(rating)), problem.loads)
  expect board.feeds.map(feed => Int(feed)) == plain_heaviest_first(problem)
}
