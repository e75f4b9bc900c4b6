// Films the running panels, with their drums turning below them.
import parallel
import ./canvas { Canvas, Glow, Light }
import ./design { Design, Point }
import ./drum_view
import ./gif
import ./palette
import ./plan { Plan }
import ./simulation { Filament }

const bulb_radius_mm = 13.0

// Pictures are made on all cores, this many at a time, so a long film needs no more memory.
const batch_size = 32

pub type Width = Int where 64 <= it <= 4096

// A GIF counts in hundredths of a second, and viewers slow down anything quicker than two of them.
pub type Rate = Int where 1 <= it <= 50 and 100 % it == 0, "has to be 1, 2, 4, 5, 10, 20, 25 or 50"

pub type Camera {
  made: read Plan,
  rate: Rate,
  view: View,
  tints: List<Light>,
  filaments: List<List<Filament>>,  // for each drum
}

// `scale` is in pixels per millimeter. `gain` dims bulbs that have to be drawn larger than life.
type View { width: Size, height: Size, center: Point, scale: F64, glow: Glow, gain: F32 }

pub fn Camera.new(made: Plan, width: Width, rate: Rate) -> Camera {
  show = made.show
  filaments = List.filled_by(show.drums.size, at => {
    simulation.filaments(show, show.drums[at], made.mechanisms[at])
  })

  tints = show.lamps.map(lamp => canvas.tint(lamp.color))
  Camera { made, rate, view: View(show, width), tints, filaments }
}

// With no length, the film lasts for one turn of the slowest drum.
pub fn Camera.picture_count(self, length: Duration?) -> Int {
  turns = @made.mechanisms.map(each => F64(each.steps) * each.step_seconds(@made.show))
  seconds = length?.float_seconds() else turns.max_by(turn => turn) else panic("there's a drum")
  max((seconds * F64(@rate)).round().to_int() else panic("a Duration is finite"), 1)
}

pub fn Camera.write_film<E>(self, count: Int, add: fn([u8]) fails E) {
  add(@gif_header())
  @each_picture(count, (_, picture) => add(picture))
  add(gif.trailer)
}

// Passes each picture to `save` as a file of its own. The names sort in the order of time.
pub fn Camera.write_stills<E>(self, count: Int, save: fn(Str, [u8]) fails E) {
  digits = max("{count}".size, 4)
  @each_picture(count, (index, picture) => {
    save("frame-{(index + 1).zero_pad(digits)}.gif", concat([@gif_header(), picture, gif.trailer]))
  })
}

fn Camera.gif_header(self) -> List<u8> { gif.header(u16(@view.width), u16(@height())) }

fn Camera.height(self) -> Int { @view.height + @drums_height() }

fn Camera.drums_height(self) -> Size { @view.width / 9 }

fn Camera.each_picture<E>(self, count: Int, visit: fn(Int, [u8]) fails E) {
  for first in 0..count by batch_size {
    pictures = parallel.filled_by(min(batch_size, count - first), at => {
      image = palette.reduce(@pixels_at(@moment_of(first + at)))
      gif.picture(u16(@view.width), u16(@height()), image, u16(100 / @rate))
    })

    for at, picture in pictures { visit(first + at, picture) }
  }
}

// A picture is taken at the middle of the time that it stands for. Its start often falls on a
// switch, when the bulbs still show the frame before.
fn Camera.moment_of(self, index: Int) -> F64 { (F64(index) + 0.5) / F64(@rate) }

fn Camera.pixels_at(self, seconds: F64) -> List<u32> {
  var scene = Canvas(@view.width, @view.height)
  for at, drum in @made.show.drums {
    mechanism = @made.mechanisms[at]
    position = simulation.position(@made.show, mechanism, seconds)
    for filament in @filaments[at] {
      var light = canvas.light_of(@tints[filament.lamp], F32(filament.heat(mechanism, position)))
      for edit level in light { level *= @view.gain }
      for bulb in filament.bulbs {
        (x, y) = @view.locate(drum.bulbs[bulb].position)
        scene.add(@view.glow, x, y, light)
      }
    }
  }

  scene.expose() + drum_view.draw(@made, seconds, @view.width, @drums_height())
}

// Fits every bulb and its glow into a picture that's no taller than it's wide.
fn View.new(show: Design, width: Width) -> View {
  (low, high) = bounds(show)
  extent = max(max(high.x - low.x, high.y - low.y), bulb_radius_mm)
  true_core = bulb_radius_mm * F64(width) / extent
  core = true_core.clamp(0.8, max(F64(width) / 120.0, 0.8))
  glow = Glow(core)
  margin = glow.reach + 2 + width / 50
  scale = F64(width - 2 * margin) / extent
  tall = ((high.y - low.y) * scale).round().to_int() else panic("positions are finite")
  View {
    width,
    height: tall + 2 * margin,
    center: Point { x: (low.x + high.x) / 2.0, y: (low.y + high.y) / 2.0 },
    scale,
    glow,
    gain: F32((true_core / core).clamp(0.1, 1.0)),
  }
}

fn View.locate(self, point: Point) -> (F64, F64) {
  x = F64(@width) / 2.0 + (point.x - @center.x) * @scale
  (x, F64(@height) / 2.0 - (point.y - @center.y) * @scale)
}

fn bounds(show: Design) -> (Point, Point) {
  var low = show.drums[0].bulbs[0].position, high = low
  for drum in show.drums {
    for bulb in drum.bulbs {
      low = Point { x: min(low.x, bulb.position.x), y: min(low.y, bulb.position.y) }
      high = Point { x: max(high.x, bulb.position.x), y: max(high.y, bulb.position.y) }
    }
  }

  (low, high)
}
