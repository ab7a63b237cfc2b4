// What the device records for one event.

// From the least severe to the most. A severity's position is its rank, and its code in a dump.
pub type Severity = debug | info | warning | fault

pub const rank_count = Severity.all.size
pub const highest_rank = rank_count - 1

// Milliseconds on the device's 48-bit clock. The clock can go back, as when the device restarts.
pub type Time = Int where 0 <= it < 1 << 48

// One run of the device, counting from the oldest that a dump shows.
pub type Boot = Int where it >= 1

// `event` is a position in the device's table of event types. `value` is a reading or a code.
// `boot` is worked out as a dump is read, and then goes with the entry through filters and replays.
pub data Entry { time: Time, event: u16, severity: Severity, value: u32 = 0, boot: Boot = 1 }

pub fn Entry.rank(self) -> Size { Int(@severity) }
