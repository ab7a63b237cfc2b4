// Times on the device's clock, as the user reads and types them.
import ./entry { Time }

const day_ms = 86_400_000

// Returns a time such as "2d 03:04:05.678".
pub fn format(ms: Time) -> Text {
  seconds = ms / 1000
  hours = (seconds / 3600 % 24).zero_pad(2)
  minutes = (seconds / 60 % 60).zero_pad(2)
  "{seconds / 86_400}d {hours}:{minutes}:{(seconds % 60).zero_pad(2)}.{(ms % 1000).zero_pad(3)}"
}

// Splits "b2 1d 03:15" into the digits of its boot, if it names one, and its time.
pub fn cut_boot(typed: Str) -> (Str?, Str) {
  (word, rest) = typed.trim().cut(' ')
  digits = word.trim_prefix("b")
  is_boot = word.starts_with("b") and not digits.is_empty() and digits.bytes.all(c => c.is_digit())
  if is_boot { (digits, rest else "") } else { (none, typed) }
}

// Reads "2d 03:04:05.678", "2d 3:04" or "2d". A time with no day is on the same day as `near`.
pub fn parse(typed: Str, near: Time) -> Time? {
  (before, after) = typed.trim().cut('d')
  rest = after else return Time.of(near / day_ms * day_ms + try time_of_day(before))
  days = try number_below(before, (1 << 48) / day_ms + 1)
  Time.of(days * day_ms + if rest.is_empty() { 0 } else { try time_of_day(rest.trim()) })
}

fn time_of_day(text: Str) -> Int? {
  (hours, some(rest)) = text.cut(':') else return none
  (minutes, seconds) = rest.cut(':')
  whole_minutes = (try number_below(hours, 24)) * 60 + try number_below(minutes, 60)
  whole_minutes * 60_000 + try seconds_in_ms(seconds else "0")
}

fn seconds_in_ms(text: Str) -> Int? {
  (whole, fraction) = text.cut('.')
  digits = fraction else "0"
  if not 1 <= digits.size <= 3 { return none }
  (try number_below(whole, 60)) * 1000 + try number_below(digits.pad_end(3, '0'), 1000)
}

fn number_below(digits: Str, limit: Int) -> Int? {
  number = try digits.parse_digits(10)
  if number < limit { Int(number) } else { none }
}
