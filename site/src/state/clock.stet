// The clock of the show that follows "Roll it". serving.stet says what happens when.
import ../serving { total_seconds }

// How far the latest show has got.
pub var seconds = total_seconds

internal fn rewind() { @seconds = 0.0 }

internal fn skip_to_end() { @seconds = total_seconds }

internal fn run_to_end() {
  var last_frame = await Window.next_frame()
  while @seconds < total_seconds {
    now = await Window.next_frame()

    // A hidden tab gets no frames, so a long gap counts as a short one.
    @seconds += min(now - last_frame, 250.0) / 1000.0
    last_frame = now
  }
}
