// When a card is thrown, and how hard. These are the player's only two choices. Both are whole
// numbers, so that the GPU and the page agree on them exactly.
import json { Json }
import ./envelope { Day }

pub const seconds_per_day = 86_400

// Seconds since day 0 began.
pub type Second = i32 where 0 <= it <= 2_000_000_000

// Millimeters a second, added to Earth's own motion.
pub type Speed = i32 where 0 <= it <= speed_limit
pub const speed_limit = 20_000_000

// The launcher's limits. A card would need about 9.4 km/s to climb to Neptune without help.
pub const slowest: Speed = 4_800_000
pub const fastest: Speed = 7_600_000

pub data Launch { time: Second, speed: Speed }
pub Launch is Json

pub fn Launch.day(self) -> Day { @time / seconds_per_day }

// How much of its day has gone by, from 0.0 to 1.0.
pub fn Launch.time_of_day(self) -> F32 { F32(@time % seconds_per_day) / seconds_per_day }
