// Engraves a beetle from above, walking to the right.
//
// Shapes are given for one side and mirrored. x runs from the tail to the horns and y out from the
// spine, in units that are one dot each when the portrait is six rows tall.
import extra/tui { Style }
import /src/anatomy/looks { Body, Feelers, Horns, Legs, Looks, Spots }
import ./palette { Palette }
import ./plate { Plate, Point, dots_across, dots_down }

const height = 24.0
const tail_room = 20.0

// The columns that a portrait of this many rows takes.
pub fn width(rows: Size) -> Size { rows * 7 / 2 }

// `stride` goes from -1 to 1 and back as the beetle walks.
pub fn engrave(beetle: Looks, rows: Size, stride: F64, is_ghost: Bool) -> Plate {
  limb_ink = Palette.style(if is_ghost { :ghost } else { :brass })
  var burin = Burin { plate: Plate(width(rows), rows), ink: limb_ink }
  burin.legs(beetle.legs(), stride)
  burin.feelers(beetle.feelers())
  burin.ink = Palette.style(if is_ghost { :ghost } else { :beetle(beetle.shell()) })
  burin.horns(beetle.horns())
  burin.fill((x, y) => is_head_or_thorax(x, y) or y <= girth(beetle.body(), x))
  burin.erase((x, y) => is_marking(beetle.body(), beetle.spots(), x, y))
  burin.plate
}

fn in_oval(x: F64, y: F64, center: Point, length: F64, breadth: F64) -> Bool {
  ((x - center.0) / length).powi(2) + ((y - center.1) / breadth).powi(2) <= 1.0
}

fn is_head_or_thorax(x: F64, y: F64) -> Bool {
  (x > 3.4 and in_oval(x, y, (4.5, 0.0), 3.8, 3.7)) or in_oval(x, y, (10.0, 0.0), 1.9, 2.2)
}

// How far the wing case reaches from the spine, or less than 0 beyond its ends.
fn girth(body: Body, x: F64) -> F64 {
  if x > 2.5 { return -1.0 }
  match body {
    :oval => 5.5 * arch((x + 4.5) / 10.5)
    :round => 7.4 * arch((x + 4.5) / 8.2)
    :slim => 3.9 * arch((x + 5.0) / 13.5)
    :drop => min(6.5 * arch((x + 2.5) / (if x > -2.5 { 6.0 } else { 13.0 })), (x + 16.5) * 0.6)
    :boxy => max(squared_case(x), 3.2 * arch((x + 12.0) / 4.2))
  }
}

// A clown beetle's wing case has straight sides and rounded corners, and stops short of the tail.
fn squared_case(x: F64) -> F64 {
  corner = arch(max((x + 5.0).abs() - 4.0, 0.0) / 3.6)
  if corner < 0.0 { corner } else { 2.8 + 3.6 * corner }
}

fn arch(along: F64) -> F64 {
  if along.abs() > 1.0 { -1.0 } else { (1.0 - along * along).sqrt() }
}

// Markings are left uninked, and stop short of the rim so that the outline stays whole.
fn is_marking(body: Body, spots: Spots, x: F64, y: F64) -> Bool {
  reach = girth(body, x)
  if y > reach - 1.0 or girth(body, x - 1.0) < y { return false }
  match spots {
    :plain => false
    :twin => in_oval(x, y, (-5.0, reach * 0.5), 3.2, reach * 0.32)
    :dots => [(-0.5, 0.45), (-4.5, 0.0), (-4.5, 0.68), (-8.5, 0.45), (-12.5, 0.0)].any(
      ((along, out)) => in_oval(x, y, (along, reach * out), 1.2, 1.1)
    )
    :bands => [-1.5, -5.5, -9.5].any(along => (x - along).abs() < 0.9)
    :lines => x < 1.5 and (y < 0.45 or (y - reach * 0.52).abs() < 0.5)
  }
}

// The engraver's tool. Every cut is made on both sides of the spine.
type Burin { plate: Plate, ink: Style }

fn Burin.scale(self) -> F64 { F64(@plate.rows * dots_down) / height }
fn Burin.spine(self) -> Int { @plate.rows * dots_down / 2 }

fn Burin.fill(edit self, is_inside: fn(F64, F64) -> Bool) {
  scale = @scale()
  for x in 0..@plate.columns * dots_across {
    for y in 0..@spine() {
      if not is_inside(F64(x) / scale - tail_room, F64(y) / scale) { continue }
      for side in [-1, 1] { @plate.dot(x, @spine() + side * y, @ink) }
    }
  }
}

fn Burin.erase(edit self, is_inside: fn(F64, F64) -> Bool) {
  (scale, spine) = (@scale(), @spine())
  @plate.erase((x, y) => is_inside(F64(x) / scale - tail_room, F64((y - spine).abs()) / scale))
}

fn Burin.blob(edit self, center: Point, length: F64, breadth: F64) {
  @fill((x, y) => in_oval(x, y, center, length, breadth))
}

fn Burin.stroke(edit self, points: [Point]) {
  for at in 1..points.size {
    for side in [-1.0, 1.0] {
      @plate.line(@place(points[at - 1], side), @place(points[at], side), @ink)
    }
  }
}

fn Burin.place(self, point: Point, side: F64) -> Point {
  ((point.0 + tail_room) * @scale(), F64(@spine()) + side * (point.1 * @scale()).round())
}

fn Burin.horns(edit self, horns: Horns) {
  match horns {
    :bare => {}
    :spike => @fill((x, y) => x > 11.0 and y <= (20.5 - x) * 0.18)
    :fork => @stroke([(11.0, 0.0), (16.0, 0.0), (18.0, 2.0), (20.0, 2.0)])
    :stag => {
      @stroke([(11.0, 1.0), (14.0, 4.0), (18.0, 4.0), (20.0, 2.0)])
      @stroke([(12.0, 1.0), (14.0, 3.0), (16.0, 3.0), (16.0, 2.0)])
    }
    :crown => {
      @stroke([(11.0, 0.0), (18.0, 0.0)])
      @stroke([(12.0, 0.0), (13.0, 3.0), (17.0, 3.0)])
    }
  }
}

fn Burin.feelers(edit self, feelers: Feelers) {
  root = (10.0, 2.0)
  match feelers {
    :short => @stroke([root, (12.0, 6.0)])
    :club => {
      @stroke([root, (12.0, 6.0), (15.0, 9.0)])
      @blob((15.5, 9.0), 2.0, 1.6)
    }
    :fan => {
      @stroke([root, (13.0, 7.0)])
      for tip in [(18.0, 7.0), (17.0, 11.0), (13.0, 11.0)] { @stroke([(13.0, 7.0), tip]) }
    }
    :whip => @stroke([root, (13.0, 6.0), (18.0, 7.0), (20.0, 9.0), (18.0, 11.0), (12.0, 11.0)])
    :elbow => @stroke([root, (12.0, 8.0), (19.0, 8.0)])
  }
}

// The middle pair swings against the other two.
fn Burin.legs(edit self, legs: Legs, stride: F64) {
  reach = match legs {
    :stub => 7.2
    :stilt => 11.0
    :spade | :oar | :jump => 9.0
  }

  swing = stride * 1.6
  fore_foot = (7.0 + swing, reach - 1.0)
  @stroke([(5.0, 3.0), (5.0 + swing / 2.0, reach * 0.6), fore_foot])
  @stroke([(1.0, 4.0), (1.0 - swing / 2.0, reach * 0.8), (-1.5 - swing, reach + 0.4)])
  if legs is :spade { @blob(fore_foot, 2.2, 1.9) }

  hip = (-5.0, 4.0)
  match legs {
    :stub | :stilt | :spade =>
      @stroke([hip, (-8.0 + swing / 2.0, reach * 0.9), (-reach - 3.0 + swing, reach + 0.4)])
    :oar => {
      @stroke([hip, (-8.0 + swing, 9.0), (-11.0 + swing, 9.0)])
      @blob((-14.0 + swing, 9.0), 4.0, 1.6)
    }
    :jump => {
      knee = (-11.0 + swing / 2.0, 11.0)
      for step in 0..7 { @stroke([(hip.0 - F64(step) / 2.0, hip.1), knee]) }
      @stroke([knee, (-16.0 + swing, 6.0), (-18.0 + swing, 8.0)])
    }
  }
}
