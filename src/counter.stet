// The device's count of an event's writes: a 16-bit counter, and the number of times it has
// wrapped.

const period = 65_536

// The most that a counter can hold, which is one write each millisecond for 8,900 years.
pub const max_total = (1 << 48) - 1

pub type Total = Int where 0 <= it <= max_total

// The counters of many event types can add up to more than an Int holds.
pub type Sum = i128

// An i128 has no `with_commas` of its own, but its text does.
pub fn format_sum(sum: Sum) -> Text { "{sum}".with_commas() }

pub data Counter { low: u16 = 0, wraps: u32 = 0 }

pub fn Counter.new(total: Total) -> Counter {
  claim result.total() == total

  Counter { low: u16(total % period), wraps: u32(total / period) }
}

pub fn Counter.total(self) -> Total { Int(@wraps) * period + @low }

pub fn Counter.add_one(edit self) {
  claim @total() == (old self).total() + 1

  @low = @low +% 1
  if @low == 0 { @wraps += 1 }
}

test "the 65,536th write wraps the counter and is still counted" {
  var counter = Counter.new(65_535)
  expect counter == Counter { low: 65_535, wraps: 0 }
  counter.add_one()
  expect counter == Counter { low: 0, wraps: 1 } and counter.total() == 65_536
}

expect Counter.new(max_total) == Counter { low: 65_535, wraps: 4_294_967_295 }
expect format_sum(i128(max_total) * 65_535) == "18,446,462,598,732,775,425"
