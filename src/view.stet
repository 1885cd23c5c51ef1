// What the screen shows, and what each key does.
import extra/term_ui as ui
import extra/tui { Key, Style }
import ./app { App }
import ./board
import ./figures
import ./mill { Mill }

// This runs again after every key, so change the state only inside a handler.
pub fn show(edit state: App) {
  title(state)
  board.show(state)
  ui.separator()
  ui.label(if state.selected() is some(at) { describe_stream(state.mill, at) } else { "" })
  arrow_keys(edit state)
  if ui.is_pressed(:char('q'), help: "quit") { ui.quit() }
  ui.key_help()
}

fn title(state: App) {
  ui.row(padding: (1, 0), style: Style { reverse: true }, () => {
    ui.label("Flour Stream Divider · {figures.hours(state.mill.hours)} h", width: :fill)
    ui.label("Day's value {figures.money(state.mill.day_value())}", style: Style { bold: true })
  })
}

fn describe_stream(mill: Mill, at: Size) -> Text {
  stream = mill.streams[at]
  protein = figures.percent(stream.protein, figures.protein_places)
  ash = figures.percent(stream.ash, figures.ash_places)
  reach = stream.reach.map(lane => mill.products[lane].name).join(", ")
  "{stream.name}: {figures.flow(stream.flow)} kg/h, protein {protein}, ash {ash} → {reach}"
}

fn is_either(key: Key, letter: Char) -> Bool { ui.is_pressed(key) or ui.is_pressed(:char(letter)) }

fn arrow_keys(edit state: App) {
  if is_either(:left, 'h') { state.step_across(-1) }
  if is_either(:right, 'l') { state.step_across(1) }
  if is_either(:up, 'k') { state.step_down(-1) }
  if is_either(:down, 'j') { state.step_down(1) }
}
