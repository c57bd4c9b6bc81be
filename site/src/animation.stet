// Plays an eruption. It's only shown, and the commission has already moved on when it starts. So
// nothing is lost if it's skipped, or the page is closed.

const flowing_ms = 4200.0

// The lava has stopped when an eruption's progress is 1, and has cooled when it's this.
pub const cooled = 1.25

pub var progress: F64? = none
pub live is_playing = @progress is not none

// How much of the lava has come out, from 0 to 1.
pub live poured = @progress.map(so_far => min(so_far, 1.0))

// Someone who wants less motion sees only the cooling. That pause still keeps a double click from
// passing two generations.
pub fn start() {
  @progress = if Window.matches_media("(prefers-reduced-motion: reduce)") { 1.0 } else { 0.0 }
}

pub fn stop() { @progress = none }

task play {
  run while @is_playing

  var last_frame = await Window.next_frame(), so_far = @progress else 0.0
  while so_far < cooled {
    now = await Window.next_frame()

    // A hidden tab gets no frames, so a long gap counts as a short one.
    so_far += min(now - last_frame, 250.0) / flowing_ms
    last_frame = now
    @progress = min(so_far, cooled)
  }

  stop()
}
