// Where the replay's tags go: beside the cracks that they name, and never on them. All of this is
// in CSS pixels.
import math { tau }
import vectors { vec2 }
import ./camera { Frame }
import ./point { Vector, direction }

pub const tag_height = 26.0

// A tag keeps this far from the middle of a line, which is up to 7 pixels wide.
const clearance = 7.0

// The magnification and the zoom buttons lie along the top and the bottom of the frame.
const frame_margin = vec2(2.0, 44.0)

pub table Label | text: Str         | width: F64 {
  pick          | "your pick"       | 88.0
  first         | "the first crack" | 120.0
  older         | "older"           | 60.0
  younger       | "younger"         | 80.0
}

fn Label.half_size(self) -> Vector { vec2(@width, tag_height) / 2.0 }

// A crack to be named. Its tag points to `anchor`, from the direction `side` if there's room.
pub data Subject { label: Label, line: List<Vector>, anchor: Vector, side: Vector }

pub data Tag { key label: Label, center: Vector, anchor: Vector }

// Tags keep off each other, and if they can, off the other subjects and the lines in `marks` too. A
// subject gets none while its anchor is out of the frame, or if there's no room near it.
pub fn lay_out(subjects: [Subject], marks: [List<Vector>], frame: Frame) -> List<Tag> {
  var tags = List<Tag>()
  for subject in subjects {
    if not is_within(subject.anchor - frame.middle(), frame.middle()) { continue }
    clear = places_for(subject).filter(tag => {
      tag.fits(frame)
        and not tags.any(other => tag.overlaps(other))
        and not tag.covers(subject.line)
    })

    best = clear.first_where(tag => {
      not subjects.any(other => tag.covers(other.line)) and not marks.any(line => tag.covers(line))
    })

    tags.push(best else (clear.first() else continue))
  }

  tags
}

// The nearest come first, and of those the ones that are nearest the side that it prefers.
fn places_for(subject: Subject) -> List<Tag> {
  Subject { label, anchor, side, .. } = subject
  half = label.half_size()
  ways = List.filled_by(16, i => direction(tau * F64(i) / 16.0)).sorted_by(way => -way.dot(side))
  [14.0, 34.0, 60.0, 90.0].flat_map(gap => ways.map(way => {
    to_edge = way.x.abs() * half.x + way.y.abs() * half.y
    Tag { label, center: anchor + way * (gap + to_edge), anchor }
  }))
}

fn is_within(offset: Vector, half_size: Vector) -> Bool {
  offset.x.abs() <= half_size.x and offset.y.abs() <= half_size.y
}

fn Tag.fits(self, frame: Frame) -> Bool {
  is_within(@center - frame.middle(), frame.middle() - frame_margin - @label.half_size())
}

fn Tag.overlaps(self, other: Tag) -> Bool {
  is_within(@center - other.center, @label.half_size() + other.label.half_size())
}

// Up close, one step is longer than a tag is high, so it isn't enough to look at a line's points.
fn Tag.covers(self, line: [Vector]) -> Bool {
  half = @label.half_size().map(side => side + clearance)
  for step in 1..line.size {
    half_run = (line[step] - line[step - 1]) / 2.0
    offset = line[step - 1] + half_run - @center
    if not is_within(offset, half + half_run.map(part => part.abs())) { continue }
    across = half_run.perpendicular()
    if offset.dot(across).abs() <= half.dot(across.map(part => part.abs())) { return true }
  }

  false
}
