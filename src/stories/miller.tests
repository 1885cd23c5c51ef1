// What a miller does and sees: the keys, the screen and the files in the mill's folder. The stories
// in this folder share these, and each runs the real main on a simulated machine.
import extra/tui
import server/scenarios { HostProcess, becomes_true, read_file, start_command, write_file }
import ../examples { sample_streams }

pub const out_of_date = "spouts.txt is out of date."
pub const reloaded = "Reloaded the tables."

pub fn open_screen(hours: Int = 10) -> HostProcess {
  running = start_command("mill --hours {hours}", has_terminal: true)
  press(running, "", "quit")
  running
}

// Types the keys, and waits for the screen to show the text.
pub fn press(running: HostProcess, keys: Str, expected: Str) {
  running.type_text(keys)
  expect becomes_true(10s, () => screen(running).contains(expected))
}

pub fn type_and_wait(running: HostProcess, keys: Str) {
  running.type_text(keys)
  scenarios.wait(10s)
}

pub fn leave(running: HostProcess, keys: Str) {
  running.type_text(keys)
  expect running.wait_for_exit(10s) == 0
}

// Returns what r says of this table of streams.
pub fn reload_with(running: HostProcess, streams: Str) -> Text {
  write_file("mill/streams.csv", streams)
  type_and_wait(running, "r")
  message_on(running)
}

pub fn screen(running: HostProcess) -> Text {
  var pane = tui.Pane.new(80, 24, 0)
  _ = pane.push(running.terminal_output().bytes)
  pane.frame(0).text()
}

// What's between the chosen stream's line and the keys, as one line.
pub fn message_on(running: HostProcess) -> Text {
  lines = screen(running).lines().map(line => Text(line.trim()))
  separator = lines.find_last_where(line => line.starts_with("──")) else panic("no separator")
  lines[separator + 2..lines.size - 2].join(" ")
}

// The heading of the lane that lists this stream.
pub fn lane_showing(running: HostProcess, stream: Str) -> Text? {
  rows = screen(running).lines().map(line => line.split_text("│").map(cell => Text(cell.trim())))
  for row in rows {
    if row.find_where(cell => cell.starts_with("{stream} ")) is some(lane) { return rows[1][lane] }
  }

  none
}

pub fn sheet_text() -> Text { read_file("mill/spouts.txt") else panic("there's no sheet") }

// The small mill's table after its one suggestion has been accepted.
pub fn improved(streams: Str) -> Text {
  streams.replace("0.6,White|Brown|Feed,Brown", "0.6,White|Brown|Feed,White")
}

pub fn with_lane(streams: Str, name: Str, lane: Str) -> Text {
  row = streams.lines().first_where(line => line.starts_with("{name},")) else panic("no such row")
  streams.replace(row, "{row.cut_last(',').0},{lane}")
}

// This puts the sample mill's Patent outside its limits.
pub fn raise_the_ash_of_mids() {
  write_file("mill/streams.csv", sample_streams.replace("1350,10.8,0.36", "1350,10.8,0.56"))
}
