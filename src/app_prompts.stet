// What opening, editing, accepting and canceling each prompt does.
part of app

fn App.is_asking(self, question: Question) -> Bool { @prompt?.question == question }

pub fn App.open_prompt(edit self, question: Question) {
  claim @keeps_rows_of(old self)

  typed = if question is :filter { @listing.filter } else { "" }
  @prompt = Prompt { question, editor: tui.Editor.with_text(typed, []) }
}

// The filter follows each key, without waiting for Enter.
pub fn App.set_editor(edit self, take editor: tui.Editor) {
  claim @listing.ring.value == old @listing.ring.value
  claim if (old self).is_asking(:filter) {
    @listing.filter == (old editor).text()
  } else {
    @keeps_rows_of(old self)
  }

  typed = editor.text()
  if edit @prompt is some(prompt) { prompt.set_editor(editor) }
  if @is_asking(:filter) and typed != @listing.filter { @set_filter(typed) }
}

pub fn App.cancel_prompt(edit self) {
  claim if not (old self).is_asking(:filter) { @keeps_rows_of(old self) }

  if @is_asking(:filter) { @set_filter("") }
  @prompt = none
}

// An answer that's refused stays at the prompt, to be corrected.
pub fn App.accept_prompt(edit self) {
  // An answer chooses an entry only if it's a time, or a filter whose entries the user can see.
  claim @keeps_choice_of(old self)
    or (old self).is_asking(:time)
    or ((old self).is_asking(:filter) and old @page == :entries)

  // Going to a time leaves the selected entry's boot only for one that the user names.
  claim if old @prompt is some(asked) and asked.question is :time {
    @selected_boot() == (old self).selected_boot()
      or @selected_boot() == clock.cut_boot(asked.editor.text()).0?.to_int()
  }

  // Saving changes no row, count or chosen entry. The prompt closes just if it succeeded, and
  // otherwise says why not.
  claim if old @prompt is some(asked) and asked.question is :file_name {
    @keeps_rows_of(old self)
      and (@prompt is none) == App.save_as(typed: asked.editor.text()) returned _
  }

  claim if @prompt is some(open) { open.refusal is not none }

  prompt = @prompt else return
  @answer(prompt.question, prompt.editor.text()) catch refusal {
    @prompt = Prompt { ..prompt, refusal }
    return
  }

  @prompt = none
}

fn App.answer(edit self, question: Question, typed: Str) {
  match question {
    // If the filter is cleared later, the user sees what happened around the entry that it found.
    :filter => if @page is :entries { @select(@selected) }
    :time => @go_to_typed_time(typed)
    :slots => @replay_typed_slots(typed)
    :file_name => @save_as(typed)
  }
}

fn App.go_to_typed_time(edit self, typed: Str) {
  (typed_boot, typed_time) = clock.cut_boot(typed)
  if typed_boot is some(digits) {
    time = read_time(typed_time, 0)
    @go_to(read_boot(digits, @listing.dump.value.last_boot()), time)
  } else {
    selected = @listing.rows.value.get(@selected)
    time = read_time(typed_time, selected?.time else 0)
    if selected?.boot is some(boot) { @go_to(boot, time) }
  }
}

fn read_time(typed: Str, near: Time) -> Time {
  clock.parse(typed, near) else fail Refusal { message: "Type a time such as 2d 03:15:20." }
}

fn read_boot(digits: Str, last_boot: Boot) -> Boot {
  if digits.to_int() is some(boot) and 1 <= boot <= last_boot { return boot }
  fail Refusal { message: "Type a boot from 1 to {last_boot}." }
}

fn App.go_to(edit self, boot: Boot, time: Time) {
  claim if @listing.rows.value.any(row => row.boot == boot) {
    succeeds and timeline.is_nearest(@listing.rows.value, @selected, boot, time)
  } else {
    fails and @keeps_rows_of(old self)
  }

  row = timeline.nearest(@listing.rows.value, boot, time)
    else fail Refusal { message: "Boot {boot} has no entries shown." }

  @select(row)
}

// A larger ring would have kept entries that the dump doesn't have, so it can't be replayed.
fn App.replay_typed_slots(edit self, typed: Str) {
  most = @listing.dump.ring.capacity
  if Severity.from_name(typed.trim()) is some(severity) {
    @replay_slots_needed(severity)
  } else if typed.trim().replace(",", "").to_int() is some(slots) and 1 <= slots <= most {
    @replay(slots)
  } else {
    fail Refusal { message: "Type a number from 1 to {most.with_commas()}." }
  }
}

fn App.replay_slots_needed(edit self, severity: Severity) {
  claim @keeps_choice_of(old self)
  claim if old @listing.coverage[Int(severity)].slots_needed <= @listing.dump.ring.capacity {
    succeeds and @listing.ring.capacity == old @listing.coverage[Int(severity)].slots_needed
  } else {
    fails and @keeps_rows_of(old self)
  }

  (needed, most) = (@listing.coverage[Int(severity)].slots_needed, @listing.dump.ring.capacity)
  if needed > most {
    fail Refusal {
      message: "That needs {format_sum(needed)} slots, and the device has {most.with_commas()}.",
    }
  }

  @replay(Size(needed))
}

fn App.save_as(edit self, typed: Str) {
  claim @keeps_rows_of(old self)

  // What's saved is the rows, and the answer is taken just if that succeeded.
  claim before report.save(name, events, rows) {
    name == typed.trim() and events == old @listing.dump.events and rows == old @listing.rows.value
  }

  claim succeeds == report.save returned _

  name = typed.trim()
  if name.is_empty() or name.has('/') {
    fail Refusal { message: "Type a file name with no folder." }
  }

  report.save(name, @listing.dump.events, @listing.rows.value) catch e {
    reason = match e {
      io.Error(error) => "{error.reason}"
      report.Refused(refused) => refused.reason
    }

    fail Refusal { message: "Can't save {name}: {reason}." }
  }

  @confirmation = "Saved {@listing.rows.value.size.with_noun("entry", "entries")} to {name}."
}

pub fn App.clear_confirmation(edit self) {
  claim @keeps_rows_of(old self)

  @confirmation = ""
}
