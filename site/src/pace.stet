// Turns the browser's frames, which come unevenly, into the pot's ticks.
import ./pot/time

// A hidden tab gets no frames, and a slow machine would fall ever farther behind if it tried to
// catch up. So time beyond this many ticks in a frame is dropped.
const most_ticks = 4

// At 60 frames a second, a frame is one tick, give or take a little. Being this much of a tick
// ahead keeps that little from making some frames take no tick and others two.
const head_start = 0.25

// `last_frame` is in milliseconds. `ticks_due` is the part of a tick that it left over.
pub type Pace { last_frame: F64, ticks_due: F64 = head_start }

pub fn Pace.new(first_frame: F64) -> Pace { Pace { last_frame: first_frame } }

// How many ticks to take in the frame that has come at this time.
pub fn Pace.take_ticks(edit self, frame: F64) -> Int {
  passed = (frame - @last_frame) * F64(time.ticks_per_second) / 1000.0
  due = min(@ticks_due + passed, F64(most_ticks) + head_start)
  ticks = due.to_int_clamped(0, most_ticks)
  (@last_frame, @ticks_due) = (frame, due - F64(ticks))
  ticks
}
