expect format(0) == "0d 00:00:00.000"
expect format(183_845_678) == "2d 03:04:05.678"
expect format((1 << 48) - 1) == "3257812d 05:31:50.655"

expect parse("2d", 0) == 172_800_000
expect parse(" 2d 3:04 ", 0) == 183_840_000
expect parse("0d00:00:01.5", 0) == 1500
expect parse("3:04", 172_800_001) == 183_840_000

test "what isn't a time on the clock is refused" {
  typed = each(
    "",
    "d",
    "12",
    "24:00",
    "1:60",
    "1:00:60",
    "1:00:00.",
    "1:00:00.0001",
    "-1d",
    "1d x",
    "3257812d 05:31:50.656",
    "99999999999999999999d",
  )
  expect parse(typed, 0) is none
}

test "a time can be typed as it's shown" (time: Time, near: Time) {
  expect parse(format(time), near) == time
}

expect cut_boot(" b12 1d 03:15 ") == ("12", "1d 03:15")
expect cut_boot("b2") == ("2", "")

test "only b and a number, as a word of its own, names a boot" {
  typed = each("", "1d 03:15", "2 03:15", "b 03:15", "bx 03:15", "b-1 03:15", "bb2 03:15", "b21d")
  expect cut_boot(typed) == (none, typed)
}
