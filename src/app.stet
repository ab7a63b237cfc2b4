// What the viewer is showing, and what the user can do to it. It knows nothing about the screen.
import ./dump { Dump }
import ./entry { Entry }
import ./summary { Totals }

pub table Page | title: Str {
  entries      | "Entries"
  summary      | "Summary"
}

// The state is copied at every key, so whatever grows with the dump is Frozen.
pub type App {
  pub readonly file_name: Text,
  pub readonly dump: Frozen<Dump>,
  pub readonly page: Page = :entries,

  // The list of entries, and the selected row.
  pub readonly rows: Frozen<List<Entry>>,
  pub readonly selected: Size,

  // The event types that the summary lists, their totals, and the selected row.
  pub readonly events: Frozen<List<Size>>,
  pub readonly totals: Totals,
  pub selected_event: Size = 0,
}

// Starts at the newest entry.
pub fn App.new(file_name: Str, take dump: Dump) -> App {
  events = most_severe_first(dump)
  App {
    file_name,
    selected: max(dump.ring.entries.size - 1, 0),
    rows: Frozen.of(dump.ring.entries),
    totals: summary.totals(dump.ring, events),
    events: Frozen.of(events),
    dump: Frozen.of(dump),
  }
}

fn most_severe_first(dump: Dump) -> List<Size> {
  events = List.filled_by(dump.events.size, event => Size(event))
  events.sorted_by(event => -Int(dump.events[event].severity))
}

pub fn App.select(edit self, row: Size) { @selected = row }

pub fn App.turn_page(edit self) {
  @page = if @page is :entries { :summary } else { :entries }
}
