// Places on the bowl, as it's seen from above. The middle is the origin, and y points down.
import vectors { Vec2, vec2 }

const microns_per_millimeter = 1000.0

// A place or a direction, in millimeters on the bowl or in pixels on the screen.
pub type Vector = Vec2<F64>

// Ten meters is far outside any bowl, and keeps the products below from overflowing.
pub type Microns = i32 where -10_000_000 <= it <= 10_000_000

// A place in whole microns. Cracks are made of these, so that two of them can meet exactly.
pub data Point { x: Microns, y: Microns }

pub fn Point.near(place: Vector) -> Point { Point { x: microns(place.x), y: microns(place.y) } }

pub fn Point.place(self) -> Vector {
  vec2(F64(@x) / microns_per_millimeter, F64(@y) / microns_per_millimeter)
}

// The cross product of the ways from here to `a` and to `b`. It's positive if `b` is clockwise of
// `a`.
pub fn Point.cross(self, a: Point, b: Point) -> Int {
  Int(a.x - @x) * Int(b.y - @y) - Int(a.y - @y) * Int(b.x - @x)
}

// Their dot product.
pub fn Point.dot(self, a: Point, b: Point) -> Int {
  Int(a.x - @x) * Int(b.x - @x) + Int(a.y - @y) * Int(b.y - @y)
}

fn microns(millimeters: F64) -> Microns {
  i32((millimeters * microns_per_millimeter).round().to_int() else panic("a place is finite"))
}

// The vector of length 1 that points along an angle, in radians.
pub fn direction(angle: F64) -> Vector { vec2(angle.cos(), angle.sin()) }

expect Point.near(vec2(1.2346, -0.5)) == Point { x: 1235, y: -500 }
expect Point { x: 1250, y: -500 }.place() == vec2(1.25, -0.5)
