import csv

const stuck = Entry { time: 1_200_000, event: 0, severity: :warning, value: 6, boot: 2 }

test "a line has the boot, the time as on the screen, the severity, the name and the value" {
  expect line(stuck, "stall") == "2,0d 00:20:00.000,warning,stall,6\n"

  largest = Entry {
    time: (1 << 48) - 1,
    event: 0,
    severity: :fault,
    value: 0xffff_ffff,
    boot: 1000,
  }

  expect line(largest, "t".repeat(32))
    == "1000,3257812d 05:31:50.655,fault,{"t".repeat(32)},4294967295\n"
}

test "a name with a comma, a double quote or a line break is quoted" {
  expect cell("a,b") == `"a,b"`
  expect cell(`"`) == `""""`
  expect cell("a\nb") == "\"a\nb\""
  expect cell("a\rb") == "\"a\rb\""
  expect cell(`valve "B", stuck`) == `"valve ""B"", stuck"`
}

test "any other name is written as it is" {
  name = each<Str>(" a ", "a\tb;c'd\\", "-5V_rail", "=1+1", "\u{feff}a", "\x1b[2J", "ไฟดับ")
  expect cell(name) == name
}

const pieces = [",", "\"", "\n", "\r", " ", "a", "é"]

test "a CSV reader gets back any name" (choices: List<u8>) {
  name = choices.map(choice => pieces[choice % pieces.size]).join("")
  expect csv.rows("{heading}{line(stuck, name)}", ',') == [
    ["boot", "time", "severity", "event", "value"],
    ["2", "0d 00:20:00.000", "warning", name, "6"],
  ]
}
