// The statements that place bulbs: one at a time, or evenly along a line, a curve or an arc.
import ./design { Point }
import ./values { Mistake }

// A curve is measured as this many straight pieces.
const curve_pieces = 64

pub table Shape | operands: Str {
  bulbs         | "X,Y ..."
  line          | "COUNT X,Y X,Y ..."
  curve         | "COUNT X,Y PULL_X,PULL_Y X,Y ..."
  arc           | "COUNT X,Y RADIUS FROM_DEGREES TO_DEGREES"
}

pub fn Shape.usage(self) -> Mistake { values.usage("{@name} PART LAMP {@operands}") }

pub fn Shape.place(self, words: [Str]) -> List<Point> {
  match self {
    :bulbs => {
      if words.is_empty() { fail @usage() }
      points(words)
    }
    :line => {
      if words.size < 3 { fail @usage() }
      along(points(words[1..]), values.bulb_count(words[0]))
    }
    :curve => {
      if words.size < 4 or words.size % 2 != 0 { fail @usage() }
      along(flatten(points(words[1..])), values.bulb_count(words[0]))
    }
    :arc => {
      [count, center, radius, from, to] = words else fail @usage()
      degrees = (values.number(from), values.number(to))
      around(values.point(center), values.number(radius), degrees, values.bulb_count(count))
    }
  }
}

fn points(words: [Str]) -> List<Point> { words.map(word => values.point(word)) }

// How far along a shape a bulb goes, from 0 to 1. A closed shape has no bulb at its end, since
// that's where its first one is.
fn share(index: Int, count: Int, is_closed: Bool) -> F64 {
  if index == 0 {
    0.0
  } else {
    F64(index) / F64(if is_closed { count } else { count - 1 })
  }
}

fn between(a: Point, b: Point, t: F64) -> Point {
  Point { x: a.x + (b.x - a.x) * t, y: a.y + (b.y - a.y) * t }
}

fn along(corners: [Point], count: Size) -> List<Point> {
  require corners.size >= 2

  var distances: List<F64> = [0.0]
  for i in 1..corners.size {
    side = (corners[i].x - corners[i - 1].x).hypot(corners[i].y - corners[i - 1].y)
    distances.push(distances[i - 1] + side)
  }

  last = corners.size - 1
  List.filled_by(count, index => {
    distance = distances[last] * share(index, count, corners[0] == corners[last])
    next = distances.partition_point(each => each < distance)
    if next == 0 { return corners[0] }
    t = (distance - distances[next - 1]) / (distances[next] - distances[next - 1])
    between(corners[next - 1], corners[next], t)
  })
}

// Follows a chain of quadratic Bézier curves, in which every second point is a control point.
fn flatten(chain: [Point]) -> List<Point> {
  var corners = List<Point>()
  for i in 1..chain.size by 2 {
    for piece in 0..curve_pieces {
      t = F64(piece) / F64(curve_pieces)
      (near, far) = (between(chain[i - 1], chain[i], t), between(chain[i], chain[i + 1], t))
      corners.push(between(near, far, t))
    }
  }

  corners.push(chain[chain.size - 1])
  corners
}

fn around(center: Point, radius: F64, degrees: (F64, F64), count: Size) -> List<Point> {
  (from, to) = degrees
  is_circle = (to - from).abs().is_near(360.0, 1e-9)
  List.filled_by(count, index => {
    angle = (from + (to - from) * share(index, count, is_circle)).to_radians()
    Point { x: center.x + radius * angle.cos(), y: center.y + radius * angle.sin() }
  })
}
