// A bowl has too many cracks to draw in every frame. So it's painted in square tiles, as a map is.
import browser
import vectors { vec2 }
import ../rules/bowl { Bowl }
import ../rules/point { Vector }
import ../rules/stain { Stain }
import ./drawing { Patch, Pen, blank_pen, trace_circle }
import ./grid { Square, patch_of, side_of, squares_in, tile_pixels }
import ./ground { Ground }
import ./lines
import ./shots { Shot }

const new_tiles_per_frame = 2
const most_tiles = 200

// It shows this many of the oldest cracks, or has none for a count while it's blank.
data Tile { pen: Pen, crack_count: Int? = none, last_frame: Int = 0 }

// The tiles of one bowl.
pub type Tiles {
  backdrop: Ground,
  painted: Map<Square, Tile> = Map(),
  frame_number: Int = 0,
  allowance: Int = 0,
}

pub fn Tiles.new(bowl: Bowl) -> Tiles { Tiles { backdrop: Ground(bowl.ware) } }

// Whether the last frame may have made do with a coarser tile than it wanted.
pub fn Tiles.is_behind(self) -> Bool { @allowance <= 0 }

pub fn Tiles.begin_frame(edit self) {
  latest = @frame_number
  if @painted.size > most_tiles {
    @painted.retain((square, tile) => square.level <= 2 or tile.last_frame == latest)
  }

  @frame_number += 1
  @allowance = new_tiles_per_frame
}

// The pen measures in CSS pixels.
pub fn Tiles.draw(edit self, pen: Pen, bowl: Bowl, shot: Shot) {
  for square in squares_in(bowl, shot) {
    source = @stand_in_for(square)
    edit tile = @painted.get(source) else panic("a stand-in has a tile")
    tile.last_frame = @frame_number
    tile.catch_up(bowl, @backdrop, source, shot.crack_count)
    copy_part(pen, tile, patch_of(bowl, source), patch_of(bowl, square), shot)
  }
}

// The square itself if it has a tile or there's time to make one, and otherwise one that covers it.
fn Tiles.stand_in_for(edit self, square: Square) -> Square {
  if @painted.has(square) { return square }
  if @allowance <= 0 and square.level > 0 { return @stand_in_for(square.parent()) }

  @allowance -= 1
  @painted[square] = Tile { pen: blank_pen(tile_pixels) }
  square
}

// A replay only has to add the cracks that have opened since, unless it has been wound back.
fn Tile.catch_up(edit self, bowl: Bowl, backdrop: Ground, square: Square, crack_count: Int) {
  if @crack_count == crack_count { return }
  patch = patch_of(bowl, square)
  pixel = side_of(bowl, square.level) / tile_pixels
  @pen.set_transform(1.0 / pixel, 0, 0, 1.0 / pixel, -patch.low.x / pixel, -patch.low.y / pixel)
  var shown = 0
  if @crack_count is some(count) and count < crack_count {
    shown = count
  } else {
    @pen.clear_rect(patch.low.x, patch.low.y, pixel * tile_pixels, pixel * tile_pixels)
    backdrop.paint(@pen, patch, pixel)
  }

  @pen.save()
  trace_circle(@pen, vec2(0.0, 0.0), bowl.ware.radius)
  @pen.clip()
  lines.paint(
    @pen,
    bowl.crackle.cracks[shown..crack_count],
    Stain { seed: u64(bowl.number) },
    patch,
    pixel,
  )
  @pen.restore()
  @crack_count = crack_count
}

fn copy_part(pen: Pen, tile: Tile, whole: Patch, part: Patch, shot: Shot) {
  scale = tile_pixels / (whole.high.x - whole.low.x)
  from = (part.low - whole.low) * scale
  size = (part.high - part.low) * scale
  low = whole_pixel(shot, part.low)
  room = whole_pixel(shot, part.high) - low
  pen.draw_image(tile.pen.canvas, from.x, from.y, size.x, size.y, low.x, low.y, room.x, room.y)
}

// Edges go on whole pixels, or seams would show between the tiles.
fn whole_pixel(shot: Shot, place: Vector) -> Vector {
  shot.camera.to_screen(shot.frame, place).map(edge => (edge * shot.density).round() / shot.density)
}
