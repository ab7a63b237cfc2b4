import ./fixtures { Event, dump_after }

// Three boots, each logged alike since the clock restarts. The fixture's values are cleared.
fn dump_of_three_boots() -> Dump {
  numbered = dump_after(6, [(0, :watchdog), (5, :tick), (0, :watchdog), (7, :tick), (0, :watchdog)])
  entries = numbered.ring.entries.map(entry => Entry { ..entry, value: 0 })
  Dump {
    ..numbered,
    ring: Ring.restore(6, entries, numbered.ring.tallies.map(tally => tally.written)),
  }
}

test "the selection stays on its entry among others with the same time" {
  var app = App.new("burst.ring", dump_after(6, [
    (1, :tick),
    (1, :brownout),
    (1, :brownout),
    (1, :brownout),
  ]))
  app.select(2)
  app.set_filter("brwn")
  expect app.selected == 1
  app.set_filter("")
  expect app.selected == 2
  app.replay(3)
  expect app.selected == 1
}

test "the selection stays on its entry among identical ones" {
  var app = App.new("boots.ring", dump_of_three_boots())
  boot = each(0..3)
  app.select(boot * 2)
  app.set_filter("watch")
  expect app.selected == boot
  app.set_filter("")
  expect app.selected == boot * 2
  app.replay(3)
  expect app.selected == boot

  // One slot keeps only the last boot, and the chosen one is found again afterward.
  app.replay(1)
  app.go_back()
  expect app.selected == boot * 2
}

test "a hidden entry gives way to the one nearest in time, and comes back" {
  writes: List<(Int, Event)> = [
    (50, :brownout),
    (9, :tick),
    (10, :brownout),
    (10, :brownout),
    (3, :brownout),
  ]
  var app = App.new("pump.ring", dump_after(6, writes))
  app.select(1)
  if each(true, false) { app.set_filter("brwn") } else { app.replay(4) }
  expect app.rows.value[app.selected].value == 2
  app.go_back()
  expect app.selected == 1
}
