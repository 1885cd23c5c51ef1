// Types into the built program, PROGRAM, on a terminal of its own, and checks what it draws.
import exec
import io
import net
import settings
import tasks
import extra/tui

const grades: [u8] = embed "../sample/grades.csv"
const streams: [u8] = embed "../sample/streams.csv"

const end_of_frame = "\x1b[?2026l"

// Plays the program's output on `screen`, which is a terminal emulator, a whole frame at a time
// until that shows `text`.
fn wait_for(terminal: net.Conn, edit screen: tui.Pane, text: Str) {
  var frames = List<u8>()
  while not screen.frame(0).text().contains(text) {
    output = tasks.limit_waits(10s, () => terminal.next()) catch _ { none }
    frames.extend(output else panic("it didn't show {text}, but {screen.frame(0).text()}"))
    if frames.ends_with(end_of_frame) { _ = screen.push(replace(edit frames, [])) }
  }
}

// Starts the program on the mill in the working folder, and types each step's keys once the screen
// shows the step before's text. Then it types `last_keys`, which should end the program. No step
// may take longer than `time_limit`.
fn play(steps: [(Str, Str)], last_keys: Str, time_limit: Duration = 1m) {
  _ = screens_of(steps, last_keys, time_limit)
}

// Does the same, and returns the screen after each step. `newer_streams` replaces streams.csv once
// the program has started.
fn screens_of(
  steps: [(Str, Str)],
  last_keys: Str,
  time_limit: Duration,
  newer_streams: Str? = none,
) -> List<Text> {
  program = settings.program("PROGRAM") else panic("PROGRAM isn't set")
  options = exec.Start {
    input: :terminal,
    output: :terminal,
    rows: 24,
    columns: 80,
    input_permit: exec.any_input(),
  }

  :started(child) = exec.start("{program} .", options) else panic("it didn't start")
  terminal = Exec.stream(child, :input) else panic("it has no terminal")
  var screen = tui.Pane.new(80, 24, 0), screens = List<Text>()
  for (keys, text) in steps {
    start = Clock.monotonic()
    terminal.add(keys.bytes)
    wait_for(terminal, edit screen, text)
    took = Clock.monotonic() - start
    if took > time_limit { panic("it took {took} to show {text}") }
    screens.push(screen.frame(0).text())
    if screens.size == 1 and newer_streams is some(rows) { io.save("streams.csv", rows) }
  }

  terminal.add(last_keys.bytes)

  // Read to the end, since it can't end while the terminal's buffer is full.
  while tasks.limit_waits(10s, () => terminal.next()) is not none {}
  if not exec.wait_for_end(child) is :exited(0) { panic("it didn't end cleanly") }
  screens
}

fn check_file(path: Path, text: Str) {
  if not io.read_text(path).contains(text) { panic("a file doesn't have {text}") }
}

fn sample_mill() {
  io.save("grades.csv", grades)
  io.save("streams.csv", streams)
  play([("", "119,894.40"), ("s", "Suggestion 1 of 12"), ("\r", "Day's value 120,441.60")], "qwp")
  check_file("streams.csv", "Grader 1,380,12.1,0.47,Patent|Bakers,Patent\n")
  check_file("spouts.txt", "Patent   <- TURN from Bakers\n")
}

// A thousand streams that each reach fifty grades, with the largest flows and prices.
fn huge_mill() {
  var grade_rows = "name,price,protein_min,protein_max,ash_min,ash_max,order\nFeed,1,,,,,\n"
  for at in 0..50 {
    grade_rows.add("G{at},{1_000_000_000 - at},,100,,100,1000\n")
  }

  reach = List.filled_by(50, at => "G{at}").join("|")
  var stream_rows = "name,flow,protein,ash,reach,lane\n"
  for at in 0..1000 {
    stream_rows.add("S{at},{1_000_000 - at},100,100,{reach},G{at % 50}\n")
  }

  io.save("grades.csv", grade_rows)
  io.save("streams.csv", stream_rows)
  play([("", "Best: Move S49 from G49 to G0"), ("s\r", "Best: Move S99 from G49 to G0")], "qwp")
  check_file("spouts.txt", "G0      <- TURN from G49\n")
  play([("", "quit"), ("b", "Plan: best"), ("\r", "unsaved")], "uq", 10s)

  // The next run finds that sheet up to date, and prints a move that it doesn't save.
  play([("", "Best: Move S99 from G49 to G0")], "s\rqpy")
  play([("", "spouts.txt is out of date")], "qp")
  check_file("spouts.txt", "G49     <- TURN from G0\n")

  // That sheet has 21 streams in G0, so g turns the others out of it, unless they're renamed.
  in_one_lane = stream_rows.lines()[1..].map(row => "{row.cut_last(',').0},G0\n").join("")
  io.save("streams.csv", "name,flow,protein,ash,reach,lane\n{in_one_lane}")
  play([("", "quit"), ("g", "Turned 979 spouts. Every stream is now")], "wq", 10s)
  io.save("streams.csv", stream_rows.replace("S", "New "))
  play([("", "quit"), ("g", "Couldn't put back 1000: New 0, New 1,"), ("", " more.")], "qy", 10s)

  // A reload turns all but the 20 streams that are in G0 already, and finds the sheet doubled.
  io.save("streams.csv", stream_rows)
  io.save("spouts.txt", io.read_text("spouts.txt").repeat(2))
  steps = [("", "quit"), ("r", "980 spouts: S1, S2,"), ("g", "Can't tell which setting is meant")]
  _ = screens_of(steps, "qy", 10s, newer_streams: "name,flow,protein,ash,reach,lane\n{in_one_lane}")
}

// G0 is off spec unless its protein is exactly on a figure that no blend gives, so the search can
// rule out very little. The first `free` streams each reach `reach` grades, and the rest only one.
fn save_hard_mill(stream_count: Size, grade_count: Size, free: Size, reach: Size) {
  var grade_rows = "name,price,protein_min,protein_max,ash_min,ash_max,order\nFeed,1,,,,,\n"
  grade_rows.add("G0,900,12.0001,12.0001,,,50\n")
  for at in 1..grade_count { grade_rows.add("G{at},{300 + at},,,,,\n") }

  lanes = List.filled_by(reach, at => "G{at}").join("|")
  var stream_rows = "name,flow,protein,ash,reach,lane\n"
  for at in 0..stream_count {
    figures = "{500 + at * at % 97}.{at % 7},{10 + at % 5}.{at % 3},0.5"
    route: Text = if at < free { "{lanes},G{at % reach}" } else { "G1,G1" }
    stream_rows.add("S{at},{figures},{route}\n")
  }

  io.save("grades.csv", grade_rows)
  io.save("streams.csv", stream_rows)
}

fn plans_in_time() {
  for (stream_count, grade_count, time_limit) in [(60, 8, 3s), (1000, 50, 10s)] {
    // These allow a million arrangements, or as near as they can.
    for (free, reach) in [(19, 2), (12, 3), (6, min(grade_count, 10))] {
      save_hard_mill(stream_count, grade_count, free, reach)
      play([("", "quit"), ("b", "best possible")], "\x1bq", time_limit)
    }

    save_hard_mill(stream_count, grade_count, stream_count, grade_count)
    steps = [
      ("", "quit"),
      ("b", "best found"),
      ("9", "limit 9"),
      ("0", "no limit"),
      ("\r", "unsaved"),
    ]
    play(steps, "uq", time_limit)
  }
}

fn figure_before(screen: Str, words: Str) -> F64 {
  figure = screen.cut_text(words).0.words().last() else panic("nothing comes before {words}")
  figure.replace(",", "").to_float() else panic("no figure comes before {words} in {screen}")
}

// The tonnes that the plan on the screen leaves unfilled, minus its value, and its turns.
fn rank_of(screen: Str) -> (F64, F64, F64) {
  (
    figure_before(screen, " t afterwards"),
    -figure_before(screen, " ("),
    figure_before(screen, " turn"),
  )
}

// The sample's streams twice over, with orders that are hard to fill.
fn more_turns_are_no_worse() {
  var grade_rows = grades.utf8_lossy()
  for (was, now) in [(70, 180), (75, 165), (20, 50), (18, 45)] {
    grade_rows = grade_rows.replace(",{was}\n", ",{now}\n")
  }

  stream_rows = streams.utf8_lossy()
  copies = stream_rows.lines()[1..].map(row => {
    name = row.cut(',').0
    "{name} B{row[name.size..]}\n"
  })

  io.save("grades.csv", grade_rows)
  io.save("streams.csv", stream_rows + copies.join(""))

  limits = List.filled_by(9, at => "limit {at + 1}")
  var steps: List<(Str, Str)> = [("", "quit"), ("b", "no limit")]
  for limit in limits { steps.push((limit.last_bytes(1), limit)) }
  steps.push(("0", "no limit"))
  screens = screens_of(steps, "\x1bq", 3s)

  ranks = screens[2..].map(screen => rank_of(screen))
  if ranks[..3] != [(15.5, -240_652.8, 1.0), (12.7, -240_091.2, 2.0), (7.4, -241_838.4, 3.0)]
      or not screens[2..5].all(screen => screen.contains("best possible")) {
    panic("the first three limits aren't settled: {ranks}")
  }

  for at in 1..ranks.size {
    if ranks[at - 1] < ranks[at] { panic("a higher limit gave a worse plan: {ranks}") }
  }

  if ranks[9].0 > 0.5 { panic("no limit leaves {ranks[9].0} t unfilled") }
  if screens[1] != screens[11] { panic("b gave another plan after the limits") }
}

fn main() {
  sample_mill()
  io.remove("spouts.txt")
  huge_mill()
  io.remove("spouts.txt")
  plans_in_time()
  more_turns_are_no_worse()
}
