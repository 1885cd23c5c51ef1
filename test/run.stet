// Types into the built program, PROGRAM, on a terminal of its own, and checks what it draws.
import exec
import io
import settings
import tasks
import extra/tui

const sample_grades: Str = embed "../sample/grades.csv"
const sample_streams: Str = embed "../sample/streams.csv"

const only_feed = "name,price,protein_min,protein_max,ash_min,ash_max,order\nFeed,1,,,,,\n"
const stream_headings = "name,flow,protein,ash,reach,lane\n"

const end_of_frame = "\x1b[?2026l"

// The program, running on the mill in the working folder. `screen` is a terminal emulator, and no
// answer may take longer than `time_limit` to show there.
type Run { child: exec.Child, screen: tui.Pane, time_limit: Duration }

fn Run.start(time_limit: Duration) -> Run {
  program = settings.program("PROGRAM") else panic("PROGRAM isn't set")
  options = exec.Start {
    input: :terminal,
    output: :terminal,
    rows: 24,
    columns: 80,
    input_permit: exec.any_input(),
  }

  :started(child) = exec.start("{program} .", options) else panic("it didn't start")
  Run { child, screen: tui.Pane.new(80, 24, 0), time_limit }
}

// Types the keys, and returns the first whole frame that shows `text`.
fn Run.press(edit self, keys: Str, text: Str) -> Text {
  start = Clock.monotonic()
  terminal = Exec.stream(@child, :input) else panic("it has no terminal")
  terminal.add(keys.bytes)
  var frames = List<u8>()
  while not @screen.frame(0).text().contains(text) {
    output = tasks.limit_waits(10s, () => terminal.next()) catch _ { none }
    frames.extend(output else panic("it didn't show {text}, but {@screen.frame(0).text()}"))
    if frames.ends_with(end_of_frame) { _ = @screen.push(replace(edit frames, [])) }
  }

  took = Clock.monotonic() - start
  if took > @time_limit { panic("it took {took} to show {text}") }
  @screen.frame(0).text()
}

// Types keys that should end the program.
fn Run.leave(self, keys: Str) {
  terminal = Exec.stream(@child, :input) else panic("it has no terminal")
  terminal.add(keys.bytes)

  // Read to the end, since it can't end while the terminal's buffer is full.
  while tasks.limit_waits(10s, () => terminal.next()) is not none {}
  if not exec.wait_for_end(@child) is :exited(0) { panic("it didn't end cleanly") }
}

// A whole run. Each step is some keys, and a text that they should bring to the screen.
fn play(steps: [(Str, Str)], last_keys: Str, time_limit: Duration = 1m) {
  var run = Run.start(time_limit)
  for (keys, text) in steps { _ = run.press(keys, text) }
  run.leave(last_keys)
}

// Each check starts with this, so that none depends on the files that another left.
fn set_up_mill(grades: Str, streams: Str) {
  io.save("grades.csv", grades)
  io.save("streams.csv", streams)
  io.remove("spouts.txt")
}

fn check_file(path: Path, text: Str) {
  if not io.read_text(path).contains(text) { panic("a file doesn't have {text}") }
}

fn sample_mill_is_saved_and_printed() {
  set_up_mill(sample_grades, sample_streams)
  play([("", "119,894.40"), ("s", "Suggestion 1 of 12"), ("\r", "Day's value 120,441.60")], "qwp")
  check_file("streams.csv", "Grader 1,380,12.1,0.47,Patent|Bakers,Patent\n")
  check_file("spouts.txt", "Patent   <- TURN from Bakers\n")
}

// A thousand streams that each reach fifty grades, with the largest flows. They're dealt out among
// the first `lanes_used` grades.
fn huge_streams(lanes_used: Int = 50) -> Text {
  reach = List.filled_by(50, at => "G{at}").join("|")
  rows = List.filled_by(1000, at => "S{at},{1_000_000 - at},100,100,{reach},G{at % lanes_used}\n")
  stream_headings + rows.join("")
}

// Its grades have the largest prices.
fn set_up_huge_mill() {
  grades = List.filled_by(50, at => "G{at},{1_000_000_000 - at},,100,,100,1000\n")
  set_up_mill(only_feed + grades.join(""), huge_streams())
}

// The sheet has 20 streams in each grade.
fn set_up_printed_huge_mill() {
  set_up_huge_mill()
  play([("", "quit")], "p\rq")
}

fn huge_mill_is_saved_and_printed() {
  set_up_huge_mill()
  play([("", "Best: Move S49 from G49 to G0"), ("s\r", "Best: Move S99 from G49 to G0")], "qwp")
  check_file("spouts.txt", "G0      <- TURN from G49\n")
}

fn huge_mill_gets_a_plan() {
  set_up_huge_mill()
  play([("", "quit"), ("b", "Plan: best"), ("\r", "unsaved")], "uq", 10s)
}

fn huge_mill_notices_an_old_sheet() {
  set_up_huge_mill()
  play([("", "quit")], "s\rqwp")

  // The next run finds that sheet up to date, and prints a move that it doesn't save.
  play([("", "Best: Move S99 from G49 to G0")], "s\rqpy")
  play([("", "spouts.txt is out of date")], "qp")
  check_file("spouts.txt", "G49     <- TURN from G0\n")
}

fn huge_mill_goes_back() {
  set_up_printed_huge_mill()
  io.save("streams.csv", huge_streams(lanes_used: 1))
  play([("", "quit"), ("g", "Turned 980 spouts. Every stream is now")], "wq", 10s)
}

fn huge_mill_cannot_go_back_once_renamed() {
  set_up_printed_huge_mill()
  io.save("streams.csv", huge_streams().replace("S", "New "))
  play([("", "quit"), ("g", "Couldn't put back 1000: New 0, New 1,"), ("", " more.")], "qy", 10s)
}

fn huge_mill_is_reloaded_with_a_doubled_sheet() {
  set_up_printed_huge_mill()
  io.save("spouts.txt", io.read_text("spouts.txt").repeat(2))
  var run = Run.start(10s)
  _ = run.press("", "quit")

  // This turns all but the 20 streams that are in G0 already.
  io.save("streams.csv", huge_streams(lanes_used: 1))
  _ = run.press("r", "980 spouts: S1, S2,")
  _ = run.press("g", "Can't tell which setting is meant")
  run.leave("qy")
}

// G0 is off spec unless its protein is exactly on a figure that no blend gives, so the search can
// rule out very little. The first `free` streams each reach `reach` grades, and the rest only one.
fn set_up_hard_mill(stream_count: Size, grade_count: Size, free: Size, reach: Size) {
  var grade_rows = "{only_feed}G0,900,12.0001,12.0001,,,50\n"
  for at in 1..grade_count { grade_rows.add("G{at},{300 + at},,,,,\n") }

  lanes = List.filled_by(reach, at => "G{at}").join("|")
  var stream_rows = Text(stream_headings)
  for at in 0..stream_count {
    figures = "{500 + at * at % 97}.{at % 7},{10 + at % 5}.{at % 3},0.5"
    route: Text = if at < free { "{lanes},G{at % reach}" } else { "G1,G1" }
    stream_rows.add("S{at},{figures},{route}\n")
  }

  set_up_mill(grade_rows, stream_rows)
}

fn plans_in_time() {
  for (stream_count, grade_count, time_limit) in [(60, 8, 3s), (1000, 50, 10s)] {
    // These allow a million arrangements, or as near as they can.
    for (free, reach) in [(19, 2), (12, 3), (6, min(grade_count, 10))] {
      set_up_hard_mill(stream_count, grade_count, free, reach)
      play([("", "quit"), ("b", "best possible")], "\x1bq", time_limit)
    }

    set_up_hard_mill(stream_count, grade_count, stream_count, grade_count)
    steps = [
      ("", "quit"),
      ("b", "best found"),
      ("9", "limit 9"),
      ("0", "no limit"),
      ("\r", "unsaved"),
    ]
    play(steps, "uq", time_limit)
  }
}

fn figure_before(screen: Str, words: Str) -> F64 {
  figure = screen.cut_text(words).0.words().last() else panic("nothing comes before {words}")
  figure.replace(",", "").to_float() else panic("no figure comes before {words} in {screen}")
}

// The tonnes that a plan leaves unfilled, minus its value, and its turns.
type Rank = (F64, F64, F64)

fn rank_of(screen: Str) -> Rank {
  (
    figure_before(screen, " t afterwards"),
    -figure_before(screen, " ("),
    figure_before(screen, " turn"),
  )
}

// The sample's streams twice over, with orders that are hard to fill.
fn set_up_twice_the_sample() {
  var grade_rows = Text(sample_grades)
  for (was, now) in [(70, 180), (75, 165), (20, 50), (18, 45)] {
    grade_rows = grade_rows.replace(",{was}\n", ",{now}\n")
  }

  copies = sample_streams.lines()[1..].map(row => {
    name = row.cut(',').0
    "{name} B{row[name.size..]}\n"
  })

  set_up_mill(grade_rows, sample_streams + copies.join(""))
}

// With each limit from 1 to 9, and then with none.
const plans_for_twice_the_sample: List<(Text, Rank)> = [
  ("best possible", (15.5, -240_652.8, 1.0)),
  ("best possible", (12.7, -240_091.2, 2.0)),
  ("best possible", (7.4, -241_838.4, 3.0)),
  ("best possible", (7.0, -241_910.4, 4.0)),
  ("best possible", (6.4, -242_476.8, 5.0)),
  ("best found", (3.4, -242_913.6, 6.0)),
  ("best found", (3.0, -243_614.4, 7.0)),
  ("best found", (3.0, -243_614.4, 7.0)),
  ("best found", (0.5, -243_921.6, 9.0)),
  ("best found", (0.5, -243_921.6, 9.0)),
]

fn more_turns_are_no_worse() {
  set_up_twice_the_sample()
  var run = Run.start(3s)
  _ = run.press("", "quit")
  first = run.press("b", "no limit")
  var screens = List<Text>()
  for limit in 1..=9 { screens.push(run.press("{limit}", "limit {limit}")) }
  screens.push(run.press("0", "no limit"))
  run.leave("\x1bq")

  ranks = screens.map(screen => rank_of(screen))
  for at, (called, rank) in plans_for_twice_the_sample {
    if ranks[at] != rank or not screens[at].contains(called) {
      panic("the plan should be {called} at {rank}, but it showed {screens[at]}")
    }
  }

  for at in 1..ranks.size {
    if ranks[at - 1] < ranks[at] { panic("a higher limit gave a worse plan: {ranks}") }
  }

  if screens[9] != first { panic("b gave another plan after the limits") }
}

fn main() {
  sample_mill_is_saved_and_printed()
  huge_mill_is_saved_and_printed()
  huge_mill_gets_a_plan()
  huge_mill_notices_an_old_sheet()
  huge_mill_goes_back()
  huge_mill_cannot_go_back_once_renamed()
  huge_mill_is_reloaded_with_a_doubled_sheet()
  plans_in_time()
  more_turns_are_no_worse()
}
