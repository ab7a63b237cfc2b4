// Times on the device's clock, as the user reads them.

// Returns a time such as "2d 03:04:05.678".
pub fn format(ms: Int) -> Text {
  require ms >= 0

  seconds = ms / 1000
  hours = (seconds / 3600 % 24).zero_pad(2)
  minutes = (seconds / 60 % 60).zero_pad(2)
  "{seconds / 86_400}d {hours}:{minutes}:{(seconds % 60).zero_pad(2)}.{(ms % 1000).zero_pad(3)}"
}

expect format(0) == "0d 00:00:00.000"
expect format(183_845_678) == "2d 03:04:05.678"
expect format((1 << 48) - 1) == "3257812d 05:31:50.655"
