// A bowl has too many cracks to draw in every frame. So it's painted in square tiles, as a map is,
// and each level has four tiles for every one of the level before.
import browser
import vectors { vec2 }
import ../rules/bowl { Bowl }
import ../rules/camera { Camera, Frame }
import ../rules/point { Point, Vector }
import ../rules/stain { Stain }
import ./ground
import ./lines
import ./drawing { Patch, Pen, trace_circle }

const tile_pixels = 384.0
const new_tiles_per_frame = 2
const most_tiles = 200

data Square { level: Int, column: Int, row: Int }

// It shows this many of the oldest cracks, or has none for a count while it's blank.
data Tile { pen: Pen, crack_count: Int? = none, last_frame: Int = 0 }

// The tiles of one bowl.
pub type Tiles { painted: Map<Square, Tile> = Map(), frame_number: Int = 0, allowance: Int = 0 }

pub fn Tiles.new() -> Tiles { Tiles {} }

// Whether the last frame may have made do with a coarser tile than it wanted.
pub fn Tiles.is_behind(self) -> Bool { @allowance <= 0 }

pub fn Tiles.begin_frame(edit self) {
  latest = @frame_number
  if @painted.size > most_tiles {
    @painted.retain((square, tile) => square.level <= 2 or tile.last_frame == latest)
  }

  @frame_number += 1
  @allowance = new_tiles_per_frame
}

// What to draw. `density` is how many of the canvas's pixels there are across a CSS pixel, and a
// `sharpness` under 1 puts the picture out of focus.
pub data Shot { camera: Camera, frame: Frame, crack_count: Int, density: F64, sharpness: F64 = 1.0 }

pub fn Shot.pixel_of(self, point: Point) -> Vector { @camera.to_screen(@frame, point.place()) }

pub fn Shot.pixels_of(self, points: [Point]) -> List<Vector> {
  points.map(point => @pixel_of(point))
}

// The pen measures in CSS pixels.
pub fn Tiles.draw(edit self, pen: Pen, bowl: Bowl, shot: Shot) {
  for square in squares_in(bowl, shot) {
    source = @stand_in_for(square)
    edit tile = @painted.get(source) else panic("a stand-in has a tile")
    tile.last_frame = @frame_number
    tile.catch_up(bowl, source, shot.crack_count)
    copy_part(pen, tile, patch_of(bowl, source), patch_of(bowl, square), shot)
  }
}

// The square itself if it has a tile or there's time to make one, and otherwise one that covers it.
fn Tiles.stand_in_for(edit self, square: Square) -> Square {
  if @painted.has(square) { return square }
  if @allowance <= 0 and square.level > 0 {
    return @stand_in_for(Square {
      level: square.level - 1,
      column: square.column / 2,
      row: square.row / 2,
    })
  }

  @allowance -= 1
  @painted[square] = Tile { pen: blank_pen() }
  square
}

fn blank_pen() -> Pen {
  canvas = document.create_element("canvas")
  canvas.width = tile_pixels
  canvas.height = tile_pixels
  canvas.get_context("2d") else panic("a new canvas has a 2D context")
}

// A replay only has to add the cracks that have opened since, unless it has been wound back.
fn Tile.catch_up(edit self, bowl: Bowl, square: Square, crack_count: Int) {
  if @crack_count == crack_count { return }
  patch = patch_of(bowl, square)
  pixel = side_of(bowl, square.level) / tile_pixels
  @pen.set_transform(1.0 / pixel, 0, 0, 1.0 / pixel, -patch.low.x / pixel, -patch.low.y / pixel)
  var shown = 0
  if @crack_count is some(count) and count < crack_count {
    shown = count
  } else {
    @pen.clear_rect(patch.low.x, patch.low.y, pixel * tile_pixels, pixel * tile_pixels)
    ground.paint(@pen, bowl.ware, patch, pixel)
  }

  @pen.save()
  trace_circle(@pen, vec2(0.0, 0.0), bowl.ware.radius)
  @pen.clip()
  lines.paint(
    @pen,
    bowl.crackle.cracks[shown..crack_count],
    Stain { seed: u64(bowl.number) },
    patch,
    pixel,
  )
  @pen.restore()
  @crack_count = crack_count
}

fn copy_part(pen: Pen, tile: Tile, whole: Patch, part: Patch, shot: Shot) {
  scale = tile_pixels / (whole.high.x - whole.low.x)
  from = (part.low - whole.low) * scale
  size = (part.high - part.low) * scale
  low = shot.whole_pixel(part.low)
  room = shot.whole_pixel(part.high) - low
  pen.draw_image(tile.pen.canvas, from.x, from.y, size.x, size.y, low.x, low.y, room.x, room.y)
}

// Edges go on whole pixels, or seams would show between the tiles.
fn Shot.whole_pixel(self, place: Vector) -> Vector {
  @camera.to_screen(@frame, place).map(edge => (edge * @density).round() / @density)
}

// The squares that a shot needs, from the middle outward.
fn squares_in(bowl: Bowl, shot: Shot) -> List<Square> {
  Shot { camera, frame, .. } = shot
  pixels_across =
    side_of(bowl, 0) * camera.pixels_per_millimeter(frame) * shot.density * shot.sharpness
  level = ((pixels_across / tile_pixels).log2() - 0.15).ceil().to_int_clamped(0, 12)
  low = square_at(bowl, level, camera.to_bowl(frame, vec2(0.0, 0.0)))
  high = square_at(bowl, level, camera.to_bowl(frame, vec2(frame.width, frame.height)))
  var squares = List<Square>()
  for column in low.column..=high.column {
    for row in low.row..=high.row { squares.push(Square { level, column, row }) }
  }

  middle = square_at(bowl, level, camera.center)
  squares.sorted_by(
    square => (square.column - middle.column).abs() + (square.row - middle.row).abs()
  )
}

// The one tile of level 0 has room for the bowl and its shadow.
fn side_of(bowl: Bowl, level: Int) -> F64 { 2.4 * bowl.ware.radius / F64(1 << level) }

fn square_at(bowl: Bowl, level: Int, place: Vector) -> Square {
  squares = place.map(edge => (edge + side_of(bowl, 1)) / side_of(bowl, level))
  last = (1 << level) - 1
  Square {
    level,
    column: squares.x.to_int_clamped(0, last),
    row: squares.y.to_int_clamped(0, last),
  }
}

fn patch_of(bowl: Bowl, square: Square) -> Patch {
  side = side_of(bowl, square.level)
  low = vec2(F64(square.column), F64(square.row)).map(count => count * side - side_of(bowl, 1))
  Patch { low, high: low + vec2(side, side) }
}
