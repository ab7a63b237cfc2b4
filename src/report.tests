import csv
import file_details
import system { FakeDisk }
import ./fixtures { earlier_report, small_dump, ten_writes }

with Fs, Disk, FileInfo, FileControl = FakeDisk.new()

const stuck = Entry { time: 1_200_000, event: 0, severity: :warning, value: 6, boot: 2 }

test "a line has the boot, the time as on the screen, the severity, the name and the value" {
  expect line(stuck, "stall") == "2,0d 00:20:00.000,warning,stall,6\n"

  largest = Entry {
    time: (1 << 48) - 1,
    event: 0,
    severity: :fault,
    value: 0xffff_ffff,
    boot: 1000,
  }

  expect line(largest, "t".repeat(32))
    == "1000,3257812d 05:31:50.655,fault,{"t".repeat(32)},4294967295\n"
}

test "a name with a comma, a double quote or a line break is quoted" {
  expect cell("a,b") == `"a,b"`
  expect cell(`"`) == `""""`
  expect cell("a\nb") == "\"a\nb\""
  expect cell("a\rb") == "\"a\rb\""
  expect cell(`valve "B", stuck`) == `"valve ""B"", stuck"`
}

test "any other name is written as it is" {
  name = each<Str>(" a ", "a\tb;c'd\\", "-5V_rail", "=1+1", "\u{feff}a", "\x1b[2J", "ไฟดับ")
  expect cell(name) == name
}

const pieces = [",", "\"", "\n", "\r", " ", "a", "é"]

test "a CSV reader gets back any name" (choices: List<u8>) {
  name = choices.map(choice => pieces[choice % pieces.size]).join("")
  expect csv.rows("{heading}{line(stuck, name)}", ',') == [
    ["boot", "time", "severity", "event", "value"],
    ["2", "0d 00:20:00.000", "warning", name, "6"],
  ]
}

fn save_ten_writes(name: Str) { save(name, ten_writes().events, ten_writes().ring.entries) }

const ten_writes_file = """
  boot,time,severity,event,value
  1,0d 00:50:00.000,fault,brownout,3
  2,0d 00:20:00.000,fault,brownout,5
  2,0d 00:20:00.000,warning,sag,6
  2,0d 00:30:00.000,fault,brownout,7
  2,0d 00:40:00.000,warning,stall,8
  2,0d 00:55:00.000,warning,sag,10

  """

test "a save writes the heading and the rows in order, and they outlast a power cut" {
  save_ten_writes("a.csv")
  Disk.restart(each(0..10))
  expect io.list_names(".") == ["a.csv"] and io.read_text("a.csv") == ten_writes_file
}

test "an earlier report is replaced, whatever its size or its name" {
  name = each<Str>("a.csv", "a.ring", ".a", "my report é")
  io.save("./{name}", heading + each<Text>("", "ERNG", "x".repeat(9000)))
  save_ten_writes(name)
  expect io.read_text("./{name}") == ten_writes_file
}

test "no other file is replaced, however near it comes to a report" {
  contents = each<Text>(
    "",
    "ERN",
    "an ERNG",
    "x".repeat(9000),
    "boot,time,severity,event,value",
    "boot,time,severity,event,value\r\n",
    "boot,time,severity,event,value,note\n",
    "\u{feff}{earlier_report}",
  )
  io.save("a.csv", contents)
  expect save_ten_writes("a.csv") fails Refused {
    reason: "it's already there, and isn't a saved report",
  }

  expect io.list_names(".") == ["a.csv"] and io.read_text("a.csv") == contents
}

test "a dump isn't replaced, even if it's damaged" {
  bytes = small_dump().encode().first_items(each(4, 30, 1000)).map(byte => byte)
  io.save("a.csv", bytes)
  expect save_ten_writes("a.csv") fails Refused {
    reason: "it's a dump, which the viewer never changes",
  }

  expect io.read("a.csv") == bytes
}

test "a link is refused, and what it leads to is left alone" {
  io.save("pump.ring", small_dump().encode())
  file_details.make_symlink("pump.ring", "a.csv")
  expect save_ten_writes("a.csv") fails io.Error { reason: :link, .. }
  expect io.read("a.csv") == small_dump().encode()
}

test "a full disk leaves the earlier file, and no other" {
  io.save("a.csv", earlier_report)
  Fs.free_bytes = each(0, 50)
  expect save_ten_writes("a.csv") fails io.Error { reason: :full, .. }
  expect io.list_names(".") == ["a.csv"] and io.read_text("a.csv") == earlier_report
}

fn is_saved(name: Str) -> Bool {
  save_ten_writes(name) catch _ { return false }
  true
}

test "whatever a file holds, it's replaced just if it begins with a report's first line" (
  kept: u8,
  rest: List<u8>,
) {
  first_line = "boot,time,severity,event,value\n"
  contents = concat([first_line.first_bytes(kept), rest])
  io.save("a.csv", contents)
  is_report = contents.starts_with(first_line)
  expect is_saved("a.csv") == is_report and io.list_names(".") == ["a.csv"]
  expect io.read("a.csv") == if is_report { ten_writes_file.bytes } else { contents }
}

test "whichever call to the disk fails, the earlier file stays just if the save fails" {
  io.save("a.csv", earlier_report)
  calls = each(0..=40)
  Fs.failing_calls = [calls]
  expected = if is_saved("a.csv") { ten_writes_file } else { earlier_report }
  if calls == 40 { expect not Fs.failing_calls.is_empty() }  // So every call has had its turn.
  Fs.failing_calls = []
  expect io.read_text("a.csv") == expected
}

test "whichever call to the disk fails, a dump stays" {
  io.save("pump.ring", small_dump().encode())
  Fs.failing_calls = [each(0..40)]
  expect not is_saved("pump.ring")
  Fs.failing_calls = []
  expect io.read("pump.ring") == small_dump().encode()
}

test "a power cut during a save leaves the earlier file or the whole new one" {
  io.save("a.csv", earlier_report)
  Disk.power_loss_after = each(0..10)
  _ = is_saved("a.csv")
  Disk.restart(each(0..10))
  expect [earlier_report, ten_writes_file].has(io.read_text("a.csv"))
}
