// The replay of the cooling, which tests the viewer's pick.
import ../rules/thread { Junction }
import ../rules/timeline { seconds_long }
import ./kiln
import ./pings

// How far in the replay has got.
pub var seconds = 0.0
pub var is_playing = false

// It stays true if she winds back, since she can't unsee the first crack.
pub var has_shown_first = false

// The junction that she has chosen from a list, until the replay moves again.
pub var studied: Junction? = none

pub live crack_count = Size(kiln.ware.cell_count - 1)
pub live opened = timeline.progress_at(@seconds, @crack_count).opened
pub live temperature = timeline.temperature_at(@seconds)
pub live is_over = @seconds == seconds_long

pub fn play() {
  if @is_over { @seconds = 0.0 }
  @is_playing = true
  @studied = none
}

pub fn pause() { @is_playing = false }

pub fn wind_to(time: F64) {
  pause()
  move_to(time)
  @studied = none
}

// A replay that's already over keeps the junction that she's studying.
pub fn finish() {
  if not @is_over { wind_to(seconds_long) }
}

// Both of its cracks have opened by the end.
pub fn study(junction: Junction) {
  wind_to(seconds_long)
  @studied = junction
}

pub fn clear() {
  pause()
  @seconds = 0.0
  @has_shown_first = false
  @studied = none
}

fn move_to(time: F64) {
  @seconds = time.clamp(0.0, seconds_long)
  if @opened > 0 { @has_shown_first = true }
  if @is_over { pause() }
}

task advance {
  run while @is_playing

  var last_frame = await Window.next_frame()
  loop {
    now = await Window.next_frame()
    running = @opened

    // A hidden tab gets no frames, and the replay should wait for her.
    move_to(@seconds + min(now - last_frame, 250.0) / 1000.0)
    last_frame = now

    // In the rush, a ping for every frame would be a buzz.
    if @opened > running and (running < 30 or Random.below(3) == 0) { pings.crack(running) }
  }
}
