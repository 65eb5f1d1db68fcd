// The tags that name cracks in the replay. They lie over the canvas.
import vectors { vec2 }
import ../rules/crackle { Crackle }
import ../rules/point { Point, Vector }
import ../rules/tags { Label, Subject, Tag, tag_height }
import ../rules/thread { Junction, Thread }
import ../state/game
import ../state/kiln
import ../state/lens
import ../state/replay

const upward = vec2(0.0, -1.0)

live is_first_open = replay.opened > 0

live shown_tags = match (kiln.cooled, game.search) {
  (some(bowl), some(search)) => tags_for(bowl.crackle, search.thread)
  else => List<Tag>()
}

pub view Labels() {
  <svg class="tags">
    for tag in @shown_tags {
      (center, width) = (tag.center, tag.label.width)

      <g class="tag-{tag.label.name}">
        <line x1={tag.anchor.x} y1={tag.anchor.y} x2={center.x} y2={center.y}/>
        <rect
          x={center.x - width / 2.0}
          y={center.y - tag_height / 2.0}
          width={width}
          height={tag_height}
          rx={tag_height / 2.0}
        />
        <text x={center.x} y={center.y}>{tag.label.text}</text>
      </g>
    }
  </svg>
}

fn tags_for(crackle: Crackle, thread: Thread) -> List<Tag> {
  var subjects = if replay.studied is some(junction) {
    arms_of(crackle, junction)
  } else {
    List<Subject>()
  }

  pick = thread.pin.rank
  if not @is_first_open or pick != 0 {
    subjects.push(subject(crackle, :pick, pick, crackle.cracks[pick].path.size / 2, upward))
  }

  if @is_first_open {
    subjects.push(subject(crackle, :first, 0, crackle.cracks[0].path.size / 4, upward))
  }

  legs = thread.legs + (game.way_back else [])
  tags.lay_out(subjects, legs.map(leg => pixels_of(leg.points(crackle))), lens.frame)
}

// "older" goes across the line from the stem, and "younger" beside the stem.
fn arms_of(crackle: Crackle, junction: Junction) -> List<Subject> {
  (bar, stem) = junction.tee(crackle, 2)
  stem_step = if stem.from == 0 { stem.to } else { stem.from }
  down_stem = crackle.cracks[stem.rank].path[stem_step].place() - junction.point(crackle).place()
  [
    subject(crackle, :older, bar.rank, bar.to - 1, -down_stem),
    subject(crackle, :younger, stem.rank, stem_step, down_stem.perpendicular()),
  ]
}

fn subject(crackle: Crackle, label: Label, rank: Int, step: Int, side: Vector) -> Subject {
  line = pixels_of(crackle.cracks[rank].path)
  Subject { label, anchor: line[step], line, side }
}

fn pixels_of(points: [Point]) -> List<Vector> {
  (sight, frame) = (lens.sight, lens.frame)
  points.map(point => sight.to_screen(frame, point.place()))
}
