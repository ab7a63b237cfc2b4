// What the viewer is showing, and what the user can do to it. It knows nothing about the screen.
import ./dump { Dump }
import ./entry { Entry }

// The state is copied at every key, so whatever grows with the dump is Frozen.
pub type App {
  pub readonly file_name: Text,
  pub readonly dump: Frozen<Dump>,
  pub readonly rows: Frozen<List<Entry>>,
  pub readonly selected: Size,
}

// Starts at the newest entry.
pub fn App.new(file_name: Str, take dump: Dump) -> App {
  App {
    file_name,
    selected: max(dump.ring.entries.size - 1, 0),
    rows: Frozen.of(dump.ring.entries),
    dump: Frozen.of(dump),
  }
}

pub fn App.select(edit self, row: Size) { @selected = row }
