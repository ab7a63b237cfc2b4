import ./fixtures { Event, Second, TimedWrites, UsualEvent, dump_after, without_values }

// Three resets, each logged alike. They're in one boot unless the clock moves on between them.
fn dump_of_three_resets(clock_moves: Bool) -> Dump {
  without_values(dump_after(6, [
    (0s, :watchdog),
    (if clock_moves { 5s } else { 0s }, :tick),
    (0s, :watchdog),
    (if clock_moves { 7s } else { 0s }, :tick),
    (0s, :watchdog),
  ]))
}

test "the selection stays on its entry among others with the same time" {
  var app = App.new("burst.ring", dump_after(6, [
    (1s, :tick),
    (1s, :brownout),
    (1s, :brownout),
    (1s, :brownout),
  ]))
  app.select(2)
  app.set_filter("brwn")
  expect app.selected == 1
  app.set_filter("")
  expect app.selected == 2
  app.replay(3)
  expect app.selected == 1
}

test "the selection stays on its entry among identical ones" {
  var app = App.new("resets.ring", dump_of_three_resets(each(true, false)))
  reset = each(0..3)
  app.select(reset * 2)
  app.set_filter("watch")
  expect app.selected == reset
  app.set_filter("")
  expect app.selected == reset * 2
  app.replay(3)
  expect app.selected == reset

  // One slot keeps only the last reset, and the chosen one is found again afterward.
  app.replay(1)
  app.go_back()
  expect app.selected == reset * 2
}

test "a hidden entry gives way to the nearest in its boot, and comes back" {
  writes: List<(Duration, Event)> = [
    (50s, :brownout),
    (9s, :tick),
    (10s, :brownout),
    (10s, :brownout),
    (3s, :brownout),
  ]
  var app = App.new("pump.ring", dump_after(6, writes))
  app.select(1)
  if each(true, false) { app.set_filter("brwn") } else { app.replay(4) }
  expect app.listing.rows.value[app.selected].value == 3
  app.go_back()
  expect app.selected == 1
}

type TypedBoot = Int where 0 <= it <= 5

type Action =
  | select(u8)
  | filter(UsualEvent)
  | replay(u8)
  | back
  | go_to(Second)
  | go_to_boot(TypedBoot, Second)
  | go_to_first(Severity)

type Actions = List<Action> where it.size <= 8

fn App.act(edit self, action: Action) {
  match action {
    :select(row) => @select(row % max(@listing.rows.value.size, 1))
    :filter(event) => @set_filter(event.name)
    :replay(slots) => @replay(1 + slots % @listing.dump.ring.capacity)
    :back => @go_back()
    :go_to(second) => @enter_time("0:00:0{second}")
    :go_to_boot(boot, second) => @enter_time("b{boot} 0:00:0{second}")
    :go_to_first(severity) => {
      @select_severity(severity)
      @go_to_first_retained()
    }
  }
}

fn App.enter_time(edit self, typed: Str) {
  @open_prompt(:time)
  @set_editor(tui.Editor.with_text(typed, []))
  @accept_prompt()
}

// Each write is at one of just two times, so that many are identical.
type Burst = List<(Bool, UsualEvent)> where it.size <= 12

test "the same write is selected whether or not its entry has identical copies" (
  writes: Burst,
  actions: Actions,
) {
  numbered = dump_after(8, writes.map(((is_late, event)) => (1s * Int(is_late), event)))
  var apart = App.new("a.ring", numbered), alike = App.new("b.ring", without_values(numbered))
  for action in actions {
    apart.act(action)
    alike.act(action)
    expect alike.selected == apart.selected
    expect Severity.all.all(
      severity => alike.may_be_missing(severity) == apart.may_be_missing(severity)
    )
  }
}

// The plain versions below never look at an entry's `boot`. Its value is its place in write order.
fn plain_boot(dump: Dump, of: Entry) -> Int {
  entries = dump.ring.entries.filter(entry => entry.value <= of.value)
  var boot = 1
  for at in 1..entries.size { boot += Int(entries[at].time < entries[at - 1].time) }
  boot
}

fn plain_nearest(app: App, boot: Int, time: Int) -> Entry? {
  in_boot = app.listing.rows.value.filter(row => plain_boot(app.listing.dump.value, row) == boot)
  in_boot.sorted_by(row => ((row.time - time).abs(), row.value)).first()
}

fn plain_selection(app: App, chosen: Entry) -> Entry? {
  rows = app.listing.rows.value
  if rows.has(chosen) { return chosen }
  if plain_nearest(app, plain_boot(app.listing.dump.value, chosen), chosen.time) is some(row) {
    return row
  }

  if rows.last_where(row => row.value < chosen.value) is some(row) { return row }
  rows.first_where(row => row.value > chosen.value)
}

type SomeWrites = TimedWrites where not it.is_empty()

test "whatever the clock did, the selection is the one that a plain viewer would make" (
  writes: SomeWrites,
  actions: Actions,
) {
  dump = dump_after(8, writes.map(((second, event)) => (1s * second, event)))
  var app = App.new("boots.ring", dump), chosen = dump.ring.entries[dump.ring.entries.size - 1]
  for action in actions {
    if plain_selection(app, chosen) is some(selected) {
      chosen = match action {
        :select(row) => app.listing.rows.value[row % app.listing.rows.value.size]
        :go_to(second) =>
          plain_nearest(app, plain_boot(dump, selected), second * 1000) else panic("it has a row")
        :go_to_boot(boot, second) => plain_nearest(app, boot, second * 1000) else chosen
        :filter(_) | :replay(_) | :back | :go_to_first(_) => chosen
      }
    }

    // This can choose an entry even while there are no rows.
    if action is :go_to_first(severity) {
      chosen = app.listing.ring.entries.first_where(entry => entry.severity == severity) else chosen
    }

    app.act(action)
    expect app.listing.rows.value.get(app.selected) == plain_selection(app, chosen)
    expect app.listing.rows.value.all(row => row.boot == plain_boot(dump, row))
  }
}
