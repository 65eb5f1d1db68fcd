import ../rules/camera { Camera, Frame }
import ../rules/point { Point, Vector }

// What to draw. `density` is how many of the canvas's pixels there are across a CSS pixel, and a
// `sharpness` under 1 puts the picture out of focus.
pub data Shot { camera: Camera, frame: Frame, crack_count: Int, density: F64, sharpness: F64 = 1.0 }

pub fn Shot.pixel_of(self, point: Point) -> Vector { @camera.to_screen(@frame, point.place()) }

pub fn Shot.pixels_of(self, points: [Point]) -> List<Vector> {
  points.map(point => @pixel_of(point))
}
