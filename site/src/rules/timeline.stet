// The pace of a replay. The bowl glows and dulls, the first few cracks run slowly enough to watch,
// and the rest come in a rush.

pub const seconds_long = 24.0
const seconds_of_glow = 3.0
const seconds_per_early_crack = 2.4

// In degrees Celsius.
const out_of_the_fire = 1260.0
const cracking_point = 320.0
const room_temperature = 20.0

// `opened` cracks are complete, and the next has run `share` of its length.
pub data Progress { opened: Int, share: F64 }

pub fn progress_at(seconds: F64, crack_count: Size) -> Progress {
  claim 0 <= result.opened <= crack_count
  claim if seconds >= seconds_long { result.opened == crack_count }

  if seconds >= seconds_long { return Progress { opened: crack_count, share: 0.0 } }
  part = part_of_cracking(seconds)
  steady = max(0.0, seconds - seconds_of_glow) / seconds_per_early_crack
  rush = F64(crack_count).pow(part * part * (3.0 - 2.0 * part)) - 1.0
  Progress {
    opened: (steady + rush).to_int_clamped(0, crack_count),
    share: (steady + rush).floor_mod(1.0),
  }
}

// From 1, when the bowl comes out of the fire, to 0 when it starts to crack.
pub fn glow_at(seconds: F64) -> F64 { max(0.0, 1.0 - seconds / seconds_of_glow) }

pub fn temperature_at(seconds: F64) -> Int {
  above_cracking = (out_of_the_fire - cracking_point) * glow_at(seconds)
  below_cracking = (cracking_point - room_temperature) * part_of_cracking(seconds)
  (cracking_point + above_cracking - below_cracking).round().to_int_clamped()
}

fn part_of_cracking(seconds: F64) -> F64 {
  ((seconds - seconds_of_glow) / (seconds_long - seconds_of_glow)).clamp(0.0, 1.0)
}

expect [0.0, 3.0, 13.5, 24.0].map(temperature_at) == [1260, 320, 170, 20]
expect [0.0, 3.0, 4.5, 5.5].map(seconds => progress_at(seconds, 14_999).opened) == [0, 0, 0, 1]

test "no crack closes again as a replay goes on" {
  crack_count = Size(each(2_999, 14_999))
  counts = List.filled_by(2401, tick => progress_at(F64(tick) / 100.0, crack_count).opened)
  expect counts == counts.sorted() and counts.last() == crack_count
}
