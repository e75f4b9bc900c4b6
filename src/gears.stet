// Chooses the gears between the motor and a drum.

const fewest_teeth = 12
const most_teeth = 96

// Two pairs can reach 64 to 1, but they have few ratios to choose from near that.
const largest_fine_ratio = 32

pub type Teeth = Int where fewest_teeth <= it <= most_teeth
pub data Pair { driver: Teeth, driven: Teeth }

// The pairs are in order from the motor. If there are none, the drum is on the motor's shaft.
pub data Train { pairs: List<Pair> }

// How many times the motor turns for each turn of the drum.
pub fn Train.ratio(self) -> F64 {
  var ratio = 1.0
  for pair in @pairs { ratio = ratio * F64(pair.driven) / F64(pair.driver) }
  ratio
}

// Returns gears that turn the drum `drum_turns` times in `motor_turns`, or as near as it can find.
pub fn train_for(motor_turns: Int, drum_turns: Int) -> Train {
  require motor_turns > 0, drum_turns > 0

  if motor_turns >= drum_turns { return Train { pairs: reduction(motor_turns, drum_turns) } }
  backward = reduction(drum_turns, motor_turns)
  Train { pairs: backward.map(pair => Pair { driver: pair.driven, driven: pair.driver }) }
}

// Coarse pairs take out whole factors, preferring those that cancel, until two more can finish.
fn reduction(fast_turns: Int, slow_turns: Int) -> List<Pair> {
  var pairs = List<Pair>(), fast = fast_turns, slow = slow_turns
  loop {
    common = fast.gcd(slow)
    (fast, slow) = (fast / common, slow / common)
    if fast <= slow * largest_fine_ratio { return pairs + fine_pairs(fast, slow) }
    factor = [8, 7, 6, 5, 4, 3, 2].first_where(each => fast % each == 0) else 8
    pairs.push(Pair { driver: fewest_teeth, driven: fewest_teeth * factor })
    slow *= factor
  }
}

// The ratio is in its lowest terms. Of two choices that are as near, the smaller wheels win.
fn fine_pairs(fast: Int, slow: Int) -> List<Pair> {
  if fast == slow { return [] }
  scale = fewest_teeth.ceil_div(slow)
  if fast * scale <= most_teeth { return [Pair { driver: slow * scale, driven: fast * scale }] }

  var best = List<Pair>(), least_error = F64.infinity()
  for second_driver in fewest_teeth..=most_teeth {
    for driver in fewest_teeth..=second_driver {
      wanted = fast * driver * second_driver
      for driven in fewest_teeth..=most_teeth {
        second_driven = Teeth.of((wanted + slow * driven / 2) / (slow * driven)) else continue
        miss = (slow * driven * second_driven - wanted).abs()
        error = F64(miss) / F64(driver * second_driver)
        if error >= least_error { continue }
        best = [Pair { driver, driven }, Pair { driver: second_driver, driven: second_driven }]
        least_error = error
        if miss == 0 { return best }
      }
    }
  }

  best
}
