import ./bowl { cool }
import ./camera { Camera }

const phone = Frame { width: 390.0, height: 423.0 }
const up = vec2(0.0, -1.0)

// A slow model, which looks along the line a fiftieth of a step at a time. A seam is 7 pixels wide.
fn touches(tag: Tag, line: [Vector]) -> Bool {
  for step in 1..line.size {
    for part in 0..=50 {
      offset = line[step - 1].mix(line[step], F64(part) / 50.0) - tag.center
      if offset.x.abs() < tag.label.width / 2.0 + 3.5 and offset.y.abs() < 16.5 { return true }
    }
  }

  false
}

fn subject_at(label: Label, line: [Vector], anchor: Vector) -> Subject {
  Subject { label, line, anchor, side: up }
}

test "a tag sits above a level crack, and below it if another line is in the way" {
  level = subject_at(:pick, [vec2(0.0, 200.0), vec2(390.0, 200.0)], vec2(195.0, 200.0))
  expect lay_out([level], [], phone)[0].center.y.is_near(173.0, 0.001)
  hatching = List.filled_by(9, i => level.line.map(end => end + up * (20.0 * F64(i + 1))))
  expect lay_out([level], hatching, phone)[0].center.y > 216.5
}

test "a tag keeps off one long step, at any slant" {
  (middle, way) = (phone.middle(), direction(F64(each(0..32)) / 10.0))
  line = [middle - way * 300.0, middle + way * 300.0]
  expect lay_out([subject_at(:first, line, middle)], [], phone) is [tag] and not touches(tag, line)
}

test "a crack that's out of the frame gets no tag" {
  line = [vec2(-30.0, 200.0), vec2(-5.0, 200.0)]
  expect lay_out([subject_at(:pick, line, line[1])], [], phone).is_empty()
}

test "on a whole bowl, any pick and the first crack get tags that are off them and each other" {
  set_time_limit(120s)
  crackle = cool(:celadon, each(1, 2, 3, 4242)).crackle
  for frame in [
    phone,
    Frame { width: 320.0, height: 270.0 },
    Frame { width: 912.0, height: 800.0 },
  ] {
    for pick in 1..crackle.cracks.size by 37 {
      lines = [pick, 0].map(rank => {
        crackle.cracks[rank].path.map(point => Camera.whole(300.0).to_screen(frame, point.place()))
      })

      subjects = [
        subject_at(:pick, lines[0], lines[0][lines[0].size / 2]),
        subject_at(:first, lines[1], lines[1][lines[1].size / 4]),
      ]

      [picked, first] = lay_out(subjects, [], frame) else panic("a tag is missing")
      expect not touches(picked, lines[0]) and not touches(first, lines[1])
      apart = picked.center - first.center
      expect apart.x.abs() > 104.0 or apart.y.abs() > 26.0
    }
  }
}
