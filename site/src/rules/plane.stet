// Points and triangles on a flat surface. As in SVG, y grows downward.
import ./strip { Tip }

pub data Point { x: F64, y: F64 }

pub const origin = Point { x: 0.0, y: 0.0 }

// The point this far from the origin, at this many degrees clockwise from straight up.
pub fn polar(distance: F64, degrees: F64) -> Point {
  Point { x: 0.0, y: -distance }.rotated(degrees)
}

pub fn Point.plus(self, other: Point) -> Point { Point { x: @x + other.x, y: @y + other.y } }

pub fn Point.minus(self, other: Point) -> Point { Point { x: @x - other.x, y: @y - other.y } }

pub fn Point.times(self, factor: F64) -> Point { Point { x: @x * factor, y: @y * factor } }

pub fn Point.dot(self, other: Point) -> F64 { @x * other.x + @y * other.y }

pub fn Point.distance(self, other: Point) -> F64 { (@x - other.x).hypot(@y - other.y) }

// The point that's this share of the way to another.
pub fn Point.toward(self, other: Point, share: F64) -> Point {
  @plus(other.minus(self).times(share))
}

pub fn Point.rotated(self, degrees: F64) -> Point {
  (sine, cosine) = (degrees.to_radians().sin(), degrees.to_radians().cos())
  Point { x: @x * cosine - @y * sine, y: @x * sine + @y * cosine }
}

// Where a triangle's three tips are, in the order of `Tip.all`.
pub data Outline { tips: [Point; 3] }

pub fn Outline.at(self, tip: Tip) -> Point { @tips[Int(tip)] }

pub fn Outline.middle(self) -> Point { @tips[0].plus(@tips[1]).plus(@tips[2]).times(1.0 / 3.0) }

pub fn Outline.moved(self, move: fn(Point) -> Point) -> Outline {
  Outline { tips: [move(@tips[0]), move(@tips[1]), move(@tips[2])] }
}

// The triangle next to this one, across the edge that's opposite the loose tip.
pub fn Outline.unfolded(self, loose_tip: Tip) -> Outline {
  var tips = @tips
  tips[Int(loose_tip)] = @middle().times(3.0).minus(@at(loose_tip).times(2.0))
  Outline { tips }
}

// The pat at place 0 of a hexagon of radius 1, as it is at the start.
pub const first_outline = Outline { tips: [origin, polar(1.0, 0.0), polar(1.0, 60.0)] }
