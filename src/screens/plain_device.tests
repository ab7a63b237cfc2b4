// What the viewer should show of a device, worked out plainly from all of its writes, lost or not.
// It shares no code with the viewer, so that one slip can't change both.
import ../dump { Dump }
import ../entry { Severity }
import ../fixtures { Second, UsualEvent, dump_after, usual_events }

pub const device_slots = 5

// `slots` is the replay's. A name matches `filter` if it contains it, so use only filters for which
// the viewer's rule comes to the same. A write goes by its position in `writes`.
pub data PlainDevice {
  writes: List<(Second, UsualEvent)>,
  slots: Size = device_slots,
  filter: Text = "",
}

// Turns generated numbers into a replay, and a filter of one letter or none.
pub fn PlainDevice.new(writes: [(Second, UsualEvent)], replay: u8, filter: u8 = 0) -> PlainDevice {
  PlainDevice {
    writes,
    slots: 1 + replay % device_slots,
    filter: ["", "o", "t", "b", "r", "w"][filter % 6],
  }
}

pub fn PlainDevice.dump(self) -> Dump {
  dump_after(device_slots, @writes.map(((second, event)) => (1s * second, event)))
}

// The keys that give the viewer this filter and replay.
pub fn PlainDevice.keys(self) -> Text { "/{@filter}\rr{@slots}\r" }

fn PlainDevice.all(self) -> List<Size> { List.filled_by(@writes.size, at => Size(at)) }

fn PlainDevice.second(self, at: Size) -> Second { @writes[at].0 }

fn PlainDevice.event(self, at: Size) -> UsualEvent { @writes[at].1 }

pub fn PlainDevice.severity(self, at: Size) -> Severity { @event(at).severity }

// What a ring of this size keeps: the most severe writes, and the newest among equals.
fn PlainDevice.kept_by(self, slots: Size) -> List<Size> {
  @all().sorted_by(at => Int(@severity(at))).last_items(slots).sorted()
}

fn PlainDevice.matching(self) -> List<Size> {
  @all().filter(at => @event(at).name.contains(@filter))
}

pub fn PlainDevice.rows(self) -> List<Size> { @matching().filter(at => @kept_by(@slots).has(at)) }

pub fn PlainDevice.lost(self) -> List<Size> { @matching().filter(at => not @rows().has(at)) }

// The writes at which the dump's clock goes back.
fn PlainDevice.restarts(self) -> List<Size> {
  dumped = @kept_by(device_slots)
  dumped.filter(
    at => dumped.last_where(other => other < at) is some(before) and @second(at) < @second(before)
  )
}

fn PlainDevice.boot(self, at: Size) -> Int { 1 + @restarts().count(restart => restart <= at) }

fn PlainDevice.time(self, at: Size) -> Text { "0d 00:00:0{@second(at)}.000" }

fn PlainDevice.fields(self, at: Size) -> List<Text> {
  ["{@boot(at)}", @time(at), @severity(at).name, @event(at).name, "{at + 1}"]
}

pub fn PlainDevice.entry_rows(self) -> List<Text> {
  first_column = if @restarts().is_empty() { 1 } else { 0 }
  @rows().map(at => @fields(at)[first_column..].join(" "))
}

pub fn PlainDevice.saved_rows(self) -> List<Text> { @rows().map(at => @fields(at).join(",")) }

// These are in the order of the dump's event types.
pub fn PlainDevice.summary_rows(self) -> List<Text> {
  usual_events.filter(event => event.name.contains(@filter)).map(event => {
    written = @all().count(at => @event(at) == event)
    retained = @rows().count(at => @event(at) == event)
    "{event.name} {event.severity.name} {written} {retained} {written - retained} 0"
  })
}

pub fn PlainDevice.totals(self) -> Text {
  "{@matching().size} written = {@rows().size} retained + {@lost().size} lost"
}

pub fn PlainDevice.coverage_row(self, severity: Severity) -> Text {
  kept = @kept_by(@slots).filter(at => @severity(at) == severity)
  written = @all().count(at => @severity(at) == severity)
  from: Text = if kept.size == written {
    "start"
  } else if kept.first() is some(first) {
    if @restarts().is_empty() { @time(first) } else { "b{@boot(first)} {@time(first)}" }
  } else {
    "never"
  }

  // Try larger rings until one keeps every write that's this severe.
  severe = @all().filter(at => Int(@severity(at)) >= Int(severity))
  var needed = 1
  while not severe.all(at => @kept_by(needed).has(at)) { needed += 1 }
  "{severity.name} {written} {written - kept.size} {from} {needed}"
}

// The severities that the line under the entries names while this write is selected.
pub fn PlainDevice.may_be_missing(self, selected: Size) -> List<Severity> {
  Severity.all.reversed().filter(
    severity => @lost().any(at => @severity(at) == severity)
      and not @kept_by(@slots).any(at => at <= selected and @severity(at) == severity)
  )
}
