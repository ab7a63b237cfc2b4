// What the device records for one event.

// From the least severe to the most. A severity's position is its rank, and its code in a dump.
pub type Severity = debug | info | warning | fault

// Milliseconds on the device's 48-bit clock. The clock can go back, as when the device restarts.
pub type Time = Int where 0 <= it < 1 << 48

// `event` is a position in the device's table of event types. `value` is a reading or a code.
pub data Entry { time: Time, event: u16, severity: Severity, value: u32 = 0 }

pub fn Entry.rank(self) -> Size { Int(@severity) }
