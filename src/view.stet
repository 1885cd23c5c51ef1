// What the screen shows, and what each key does.
import extra/term_ui as ui
import extra/tui { Key, Run, Style }
import ./app { App }
import ./board
import ./figures
import ./mill { Mill }
import ./notice
import ./plan { Plan }
import ./wording

// What the miller can ask for that needs the files.
pub type Request = save | reload | print

const help = """
  ← → ↑ ↓   Choose a stream. So do h, j, k and l.
  Space     Pick it up. ← → carry it to a lane that its spout reaches,
            and ↓ chooses a stream there to swap it with. The figures
            show what would happen. Enter accepts, and Esc puts it back.
  s         List the moves and swaps that pay and harm no grade.
  b         Show the best plan for the whole mill, orders first. 1 to 9
            limit its turns, and 0 lifts the limit. Enter accepts it.
  x         Lock or unlock a stream, so that nothing turns its spout.
  g         Go back to the settings on the last sheet.
  u         Undo the last change.
  p         Print the spout settings to spouts.txt.
  w         Save the lanes in streams.csv.
  r         Reload the tables, and keep your moves.
  q         Quit.

  Protein and ash are percentages, weighted by flow, with the grade's
  limits below them. Tonnes and value are for a day. ▲ marks a figure
  that's too high, and ▼ one that's too low.
  passes    Within its limits, and its order is met.
  short     Within its limits, but below its order.
  off spec  Outside its limits, so it's valued as feed.
  """

const least_message_rows = 2

// This runs again after every key, so change the state only inside a handler.
pub fn show(edit state: App, perform: fn(edit App, Request)) {
  ui.intercept_keys(_ => {
    state.clear_notice()
    false
  })

  preview = state.preview()
  title(state, preview)
  ui.with_size((columns, rows) => {
    board.show(state, preview, has_streams: state.mode is not :advising(_) | :planning(_, _))
    if state.mode is :advising(chosen) {
      suggestion_list(edit state, chosen)
    } else if state.mode is :planning(shown, _) {
      plan_list(state, shown)
    } else {
      ui.separator()
      ui.label(if state.selected() is some(at) { wording.stream(state.mill, at) } else { "" })
    }

    // The message can have the rows that the lanes, the separator and the stream's line can spare.
    message(state, preview, columns, max(rows - board.least_rows - 2, least_message_rows))
  })

  match state.mode {
    :browsing => browsing_keys(edit state, perform)
    :holding(_) => holding_keys(edit state)
    :advising(chosen) => advising_keys(edit state, chosen)
    :planning(_, _) => planning_keys(edit state)
    :reading(heading, page) => page_dialog(edit state, heading, page)
    :leaving => leaving_dialog(edit state, perform)
  }

  ui.key_help()
}

fn title(state: App, preview: Mill) {
  value = figures.money(preview.day_value())
  figure = if state.pending() is none and state.mode is not :planning(_, _) {
    "Day's value {value}"
  } else {
    "Would be {value} ({figures.gain(preview.day_value() - state.mill.day_value())})"
  }

  ui.row(padding: (1, 0), style: Style { reverse: true }, () => {
    unsaved = if state.is_saved() { "" } else { " · unsaved" }
    ui.label("Flour Stream Divider · {figures.hours(state.mill.hours)} h{unsaved}", width: :fill)
    ui.label(figure, style: Style { bold: true })
  })
}

fn height_of(text: Str, columns: Size) -> Size { tui.wrap([Run { text }], columns).size }

fn message(state: App, preview: Mill, columns: Size, rows: Int) {
  if state.fitted_notice(text => height_of(text, columns) <= rows) is some(said) {
    ui.text(said, style: board.caution)

    // What Enter would do is never hidden.
    if state.pending() is none { return }
  }

  if state.pending() is some(change) {
    ui.styled_text([
      Run { text: "{wording.change(state.mill, change)}  " },
      Run { text: wording.consequences(state.mill, preview), style: board.caution },
    ])
  } else if state.mode is :planning(_, _) {
    ui.text(wording.unfilled(state.mill, preview))
  } else if state.mode is :holding(_) {
    ui.label("← → carry it to another lane, and then ↓ chooses a stream to swap it with.")
  } else if state.suggestions.value.first() is some(best) {
    ui.label(
      "Best: {wording.change(state.mill, best.change)}, {figures.gain(best.gain)}",
      style: board.good,
    )
  } else {
    ui.text(notice.nothing_to_suggest(state.locks), style: board.muted)
  }
}

fn suggestion_list(edit state: App, chosen: Size) {
  found = state.suggestions
  var selected = chosen
  ui.panel("Suggestion {chosen + 1} of {found.value.size}", () => {
    gain_width = figures.gain(found.value[0].gain).size
    selected = ui.list("suggestions", found.value.size, chosen, at => {
      gain = figures.gain(found.value[at].gain).pad_start(gain_width)
      ui.label("{gain}  {wording.change(state.mill, found.value[at].change)}")
    })
  })

  if selected != chosen { state.consider(selected) }
}

fn advising_keys(edit state: App, chosen: Size) {
  if ui.is_pressed(:char('k')) and chosen > 0 { state.consider(chosen - 1) }
  if ui.is_pressed(:char('j')) and chosen + 1 < state.suggestions.value.size {
    state.consider(chosen + 1)
  }

  if is_either(:left, 'h') { state.step_across(-1) }
  if is_either(:right, 'l') { state.step_across(1) }
  if ui.is_pressed(:enter, help: "accept") { state.accept() }
  if ui.is_pressed(:escape, help: "back") or ui.is_pressed(:char('s')) { state.cancel() }
}

fn plan_list(state: App, shown: Plan) {
  lines = wording.plan_lines(state.mill, shown, has_locks: not state.locks.is_empty())
  ui.panel(wording.plan_title(state.mill, shown), () => {
    // Each limit's list has its own name, so that it starts at the top.
    name = "plan {shown.limit else 0}"
    ui.scroll_list(name, lines.size, at => ui.text(lines[at]))
    if ui.is_pressed(:char('k')) { ui.scroll_by(name, -1) }
    if ui.is_pressed(:char('j')) { ui.scroll_by(name, 1) }
  })
}

fn planning_keys(edit state: App) {
  if is_either(:left, 'h') { state.step_across(-1) }
  if is_either(:right, 'l') { state.step_across(1) }
  if ui.is_pressed(:enter, help: "accept") { state.accept() }
  if ui.is_pressed(:escape, help: "back") { state.cancel() }
  for at, digit in "123456789".char_list() {
    hint = if at == 0 { "to 9 limit the turns" } else { "" }
    if ui.is_pressed(:char(digit), help: hint) { state.show_plan(at + 1) }
  }

  if ui.is_pressed(:char('0'), help: "any number") or ui.is_pressed(:char('b')) {
    state.show_plan(none)
  }
}

fn browsing_keys(edit state: App, perform: fn(edit App, Request)) {
  arrow_keys(edit state)
  if ui.is_pressed(:char(' '), help: "pick up") or ui.is_pressed(:enter) { state.pick_up() }
  if ui.is_pressed(:char('s'), help: "suggest") { state.consider(0) }
  if ui.is_pressed(:char('b')) { state.show_plan(none) }
  if ui.is_pressed(:char('x')) { state.toggle_lock() }
  if ui.is_pressed(:char('g'), help: "go back") { state.go_back() }
  if ui.is_pressed(:char('u'), help: "undo") { state.undo() }
  if ui.is_pressed(:char('p'), help: "print") { perform(edit state, :print) }
  if ui.is_pressed(:char('w'), help: "save") { perform(edit state, :save) }
  if ui.is_pressed(:char('r'), help: "reload") { perform(edit state, :reload) }
  if ui.is_pressed(:char('?'), help: "help") { state.read("Help", help) }
  if ui.is_pressed(:char('q'), help: "quit") { state.ask_to_leave() }
}

fn page_dialog(edit state: App, heading: Str, page: Str) {
  ui.dialog("page", heading, width: :fill, height: :fill, () => {
    ui.scroll("text", () => for line in page.lines() { ui.text(line) })
    if ui.is_pressed(:escape) or ui.is_pressed(:enter) or ui.is_pressed(:char('q')) {
      state.cancel()
    }

    ui.label("↑ ↓ scroll  escape close", style: board.muted)
  })
}

// The program ends as soon as nothing is left to save or print.
fn leaving_dialog(edit state: App, perform: fn(edit App, Request)) {
  if state.is_saved() and state.is_printed() { return ui.quit() }
  ui.dialog("leave", "Before you go", width: :fixed(58), () => {
    if not state.is_saved() {
      ui.text("The lanes haven't been saved.")
      if ui.is_pressed(:char('w'), help: "save") { perform(edit state, :save) }
    }

    if not state.is_printed() {
      ui.text("These spout settings haven't been printed.")
      if state.has_old_sheet() { ui.text(notice.old_sheet) }
      if ui.is_pressed(:char('p'), help: "print") { perform(edit state, :print) }
    }

    // A save or a print that's refused asks for a reload.
    if ui.is_pressed(:char('r'), help: "reload") { perform(edit state, :reload) }
    if ui.is_pressed(:char('y'), help: "quit anyway") { ui.quit() }
    if ui.is_pressed(:escape, help: "stay") { state.cancel() }
    ui.label("")
    ui.key_help()
  })
}

fn holding_keys(edit state: App) {
  arrow_keys(edit state)
  if ui.is_pressed(:enter, help: "put it here") or ui.is_pressed(:char(' ')) { state.accept() }
  if ui.is_pressed(:escape, help: "put it back") { state.cancel() }
}

fn is_either(key: Key, letter: Char) -> Bool { ui.is_pressed(key) or ui.is_pressed(:char(letter)) }

fn arrow_keys(edit state: App) {
  if is_either(:left, 'h') { state.step_across(-1) }
  if is_either(:right, 'l') { state.step_across(1) }
  if is_either(:up, 'k') { state.step_down(-1) }
  if is_either(:down, 'j') { state.step_down(1) }
}
