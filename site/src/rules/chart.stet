// Segments, filed by the squares of a grid, so that a new crack is compared only with those nearby.
import ./point { Microns, Point }
import ./segment { Segment, are_boxes_apart, keeps_off, step_keeps_off }

// In microns.
const square_side = 4096

pub type Chart { squares: Map<Int, List<Segment>> }

// Some neighboring columns or rows of the grid. `end` is one past the last.
data Span { start: Int, end: Int }

fn span(a: Microns, b: Microns) -> Span {
  Span {
    start: Int(min(a, b)).floor_div(square_side),
    end: Int(max(a, b)).floor_div(square_side) + 1,
  }
}

fn columns(line: Segment) -> Span { span(line.from.x, line.to.x) }

fn rows(line: Segment) -> Span { span(line.from.y, line.to.y) }

// One number makes a quicker key than two. If two squares shared one, that would only cost time.
fn square_at(column: Int, row: Int) -> Int { column * 8191 + row }

pub fn Chart.new() -> Chart { Chart { squares: Map() } }

// It's filed in every square that it could touch.
pub spec fn Chart.has(self, wall: Segment) -> Bool {
  every column in columns(wall).start..columns(wall).end {
    every row in rows(wall).start..rows(wall).end { @has_at(column, row, wall) }
  }
}

spec fn Chart.has_at(self, column: Int, row: Int, wall: Segment) -> Bool {
  @squares.get(square_at(column, row)) is some(filed) and filed.has(wall)
}

pub fn Chart.add(edit self, wall: Segment) {
  claim @has(wall)
  claim every other: Segment {
    if (old self).has(other) { @has(other) }
  }

  (across, down) = (columns(wall), rows(wall))
  for column in across.start..across.end {
    for row in down.start..down.end {
      @squares.get_or_insert(square_at(column, row), []).push(wall)
    }
  }
}

pub spec fn Chart.has_path(self, path: [Point]) -> Bool {
  every step in 1..path.size { @has(Segment.of(path, step)) }
}

pub fn Chart.add_path(edit self, path: [Point]) {
  claim @has_path(path)
  claim every other: Segment {
    if (old self).has(other) { @has(other) }
  }

  for step in 1..path.size { @add(Segment.of(path, step)) }
}

pub fn Chart.is_clear(self, path: [Point]) -> Bool {
  claim if result {
    every wall: Segment {
      if @has(wall) { keeps_off(path, wall) }
    }
  }

  for step in 1..path.size {
    if not @is_step_clear(path, step) { return false }
  }

  true
}

fn Chart.is_step_clear(self, path: [Point], step: Int) -> Bool {
  require 1 <= step < path.size
  claim if result {
    every wall: Segment {
      if @has(wall) { step_keeps_off(path, step, wall) }
    }
  }

  own = Segment.of(path, step)
  (across, down) = (columns(own), rows(own))
  for column in across.start..across.end {
    invariant every done in across.start..column {
      every row in down.start..down.end { @is_square_clear(done, row, path, step) }
    }

    for row in down.start..down.end {
      if not @is_square_clear(column, row, path, step) { return false }
    }
  }

  // A wall is either far away, or filed in the first square that the two share.
  prove every wall: Segment {
    if @has(wall) { step_keeps_off(path, step, wall) }
  } by {
    spec column = max(across.start, columns(wall).start)
    spec row = max(down.start, rows(wall).start)
    prove are_boxes_apart(own, wall) or @has_at(column, row, wall)
    prove are_boxes_apart(own, wall) or @is_square_clear(column, row, path, step)
  }

  true
}

fn Chart.is_square_clear(self, column: Int, row: Int, path: [Point], step: Int) -> Bool {
  require 1 <= step < path.size

  filed = @squares.get(square_at(column, row)) else return true
  filed.all(wall => step_keeps_off(path, step, wall))
}
