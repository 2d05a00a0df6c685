// The pot moves in ticks that are all the same length.

pub const ticks_per_second = 60
pub const tick_seconds: F32 = 1.0 / 60.0

pub fn seconds(ticks: Int) -> F32 { F32(ticks) * tick_seconds }
