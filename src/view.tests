// A Session runs the view with no terminal.
import extra/tui { Frame }
import ./examples {
  Sketch, Step, brown, feed, mill_with, random_mill, sheet_of, small_mill, stream, white,
}
import ./mill { Stream }
import ./product { Product }

const escape = "\x1b"
const down = "\x1b[B"
const right = "\x1b[C"

fn no_files(edit _state: App, _request: Request) {}

fn frame_after(edit state: App, keys: Str, size: (Int, Int) = (80, 24)) -> Frame {
  var session = ui.Session.new(size)
  session.send_keys(keys, uses_alt: false)
  session.render((edit provider) => with ui.View = edit provider { show(edit state, no_files) })
}

// The screen's text, with each run of spaces as one.
fn squeezed(frame: Frame) -> Text {
  frame.text().lines().map(line => line.words().list().join(" ")).join("\n")
}

fn screen_of(mill: Mill, keys: Str, size: (Int, Int) = (80, 24)) -> Text {
  var state = App.new(mill)
  squeezed(frame_after(edit state, keys, size))
}

fn screen_after(keys: Str) -> Text { screen_of(small_mill(), keys) }

test "each lane shows its blend, its limits and its earnings" {
  screen = screen_after("")
  expect screen.contains("Day's value 9,200.00")
  expect screen.contains("passes 500/t│passes 400/t│ 200/t")
  expect screen.contains("Protein 11.00│Protein 13.63│Protein 16.00\n10-12│ min 12│ -")
  expect screen.contains("Ash 0.400│Ash 0.788│Ash 5.000\nmax 0.5│ max 1│ -")
  expect screen.contains("Tonnes 10.0│Tonnes 8.0│Tonnes 5.0\norder 10.0│ order 5.0│ -")
  expect screen.contains("Value 5,000.00│Value 3,200.00│Value 1,000.00")
}

test "a grade that fails shows which figure is at fault" {
  screen = screen_of(small_mill().after(:move(2, white)), "")
  expect screen.contains("off spec 200/t│short 400/t")
  expect screen.contains("Ash ▲0.567│") and screen.contains("Tonnes ▼3.0│")
}

test "the arrows choose a stream, and stop at the edges" {
  expect screen_after("hk").contains("C1: 1,000 kg/h, protein 11.00, ash 0.400 → White, Brown")
  expect screen_after("{right}{down}{down}").contains("B2: 500 kg/h")
  expect screen_after("ljll").contains("Bran: 500 kg/h")
  expect screen_after("ljlh").contains("B2: 500 kg/h")
}

test "a wide screen has each stream's protein and ash" {
  expect screen_of(small_mill(), "", (120, 24)).contains("C1 1,000 11.00 0.400│B1 300 13.00 0.600")
}

test "lanes and streams that don't fit scroll with the cursor" {
  expect screen_of(small_mill(), "", (32, 24)).contains("White │Brown ▸")
  expect screen_of(small_mill(), "ll", (32, 24)).contains("◂ Brown │Feed")

  crowded = mill_with(List.filled_by(30, at => stream("S{at}", 10, 11, 0.4, white)))
  expect screen_of(crowded, "").contains("↑0 ↓")
  expect screen_of(crowded, "j".repeat(40)).contains("S29 10│")
}

test "long prices widen the lanes" {
  var mill =
    Mill.new(List.filled_by(4, at => Product { name: "G{at}", price: 12_500_000 }), "Feed", 1, 24)
  mill.add_stream(stream("C1", 5000, 11, 0.4, white))
  screen = screen_of(mill, "")
  expect screen.contains("passes 12,500,000/t│") and screen.contains("Value 1,500,000,000.00│")
}

fn mill_after(keys: Str, start: Mill = small_mill()) -> Mill {
  var state = App.new(start)
  _ = frame_after(edit state, keys)
  state.mill
}

test "a carried stream shows what it would earn, and changes nothing until Enter" {
  screen = screen_after("l h")
  expect screen.contains("Would be 9,500.00 (+300.00)") and screen.contains("+1,500.00│ -1,200.00│")
  expect screen.contains("Move B1 from Brown to White")
  expect mill_after("l h") == small_mill() and mill_after("l h{escape}") == small_mill()
  expect mill_after("l h\r") == small_mill().after(:move(1, white))
  expect mill_after("l hl\r") == small_mill()
}

test "the miller may spoil a grade by hand, and is told first" {
  expect screen_after("lj h").contains("White: passes → off spec, Brown: passes → short")
  expect mill_after("lj h\r") == small_mill().after(:move(2, white))
}

test "down chooses a stream to swap with, and up goes back to a move" {
  expect screen_after(" ljjj").contains("Swap C1 (White) with B2 (Brown)")
  expect mill_after(" ljj\r") == small_mill().after(:swap(0, 2))
  expect mill_after(" ljkk\r") == small_mill().after(:move(0, brown))
}

test "a stream goes only where its spout reaches" {
  expect mill_after(" lll\r") == small_mill().after(:move(0, brown))
  expect mill_after("l lj\r") == small_mill().after(:move(1, feed))  // Bran can't swap with it.
  expect screen_after("ll ").contains("The spout of Bran reaches no other lane.")
  expect not screen_after("ll h").contains("reaches no other lane")

  skipping = mill_with([Stream { ..stream("C1", 10, 11, 0.4, white), reach: [white, feed] }])
  expect screen_of(skipping, " l").contains("Move C1 from White to Feed")
  expect screen_of(skipping, "l ").contains("This lane has no stream to pick up.")
}

test "u undoes one change at a time" {
  expect mill_after("l h\r ljj\ru") == small_mill().after(:move(1, white))
  expect screen_after("u").contains("There's nothing to undo.")
}

test "the best suggestion is always shown, and follows each change" {
  expect screen_after("").contains("Best: Move B1 from Brown to White, +300.00")
  expect screen_after("s\r").contains("No single move or swap raises")
  expect screen_after("s\rs").contains("No single move or swap raises")
  expect screen_after("s\ru").contains("Best: Move B1 from Brown to White, +300.00")
}

test "suggestions are previewed in turn, and Enter accepts the one that's chosen" {
  mill = mill_with([
    stream("C1", 1000, 11, 0.4, white),
    stream("C2", 100, 11, 0.4, feed),
    stream("C3", 400, 11, 0.4, feed),
  ])
  expect screen_of(mill, "s").contains("+1,200.00 Move C3 from Feed to White")
  expect screen_of(mill, "s{down}").contains("Would be 6,300.00 (+300.00)")
  expect screen_of(mill, "sjjj").contains("Suggestion 2 of 2")
  expect mill_after("s{down}\r", mill) == mill.after(:move(1, white))
  expect mill_after("sjkk\r", mill) == mill.after(:move(2, white))
  expect mill_after("sj{escape}", mill) == mill
}

test "x locks and unlocks a stream, and its lane says so" {
  expect screen_after("lx").contains("│B1 locked│") and screen_after("lx").contains("B1: 300 kg/h")
  expect screen_after("lxx") == screen_after("l")
  expect screen_of(mill_with([]), "x").contains("This lane has no stream to lock.")
}

test "a lock isn't a change to undo or save" {
  expect not screen_after("x").contains("unsaved")
  expect screen_after("xu").contains("There's nothing to undo.")
  expect screen_after("xu").contains("C1 locked")
}

test "a locked stream isn't suggested, and can't be picked up" {
  expect screen_after("lx").replace("\n", " ").contains("a grade or turning a locked spout.")
  expect screen_after("lx ").contains("Can't pick it up: B1 is locked.")
  expect mill_after("lx{each(" h", "s")}\r") == small_mill()
}

test "choosing a stream to swap with passes over the locked ones, and names them" {
  screen = screen_after("lxh lj")
  expect screen.contains("Can't swap: B1 is locked.\nSwap C1 (White) with B2 (Brown)")
  expect mill_after("lxh ljk\r") == small_mill().after(:move(0, brown))
  expect screen_after("lxjxh lj").contains("Can't swap: B1, B2 are locked.\nMove C1")
  expect mill_after("ljxh ljj\r") == small_mill().after(:swap(0, 1))
}

test "u is refused just while it would turn a locked spout" {
  swapped = small_mill().after(:swap(0, 1))
  expect screen_after(" lj\rxu").contains("Can't undo: C1 is locked.")
  expect screen_after(" lj\rxhxu").contains("Can't undo: C1, B1 are locked.")
  expect mill_after(" lj\r{each("x", "hx")}uu") == swapped
  expect mill_after(" lj\r{each("xux", "jx")}u") == small_mill()
}

test "no keys turn a locked spout" (sketch: Sketch, picks: [u8; 6], choices: [u8; 40]) {
  var state = App.new(sketch.mill(), sheet_of(examples.rearranged(sketch.mill(), picks)))
  keys: List<Text> = ["h", "j", "l", "x", " l", " hj", " lj", "\r", "s\r", "b2\r", "g", "u", escape]
  for choice in choices {
    (before, locks) = (state.mill.lanes(), state.locks)
    _ = frame_after(edit state, keys[choice % keys.size])
    expect locks.all(at => state.mill.streams[at].lane == before[at])
  }
}

test "a plan may give up value for an order, and says what's still short" {
  grades: List<Product> = [
    Product { name: "White", price: 500, order: 24 },
    Product { name: "Brown", price: 300, order: 48 },
  ]
  var mill = Mill.new(grades, "Feed", 100, 24)
  for name in ["A", "B"] {
    mill.add_stream(Stream { ..stream(name, 1000, 11, 0.4, white), reach: [white, brown] })
  }

  screen = screen_of(mill, "b")
  expect screen.contains("Would be 19,200.00 (-4,800.00)")
  expect screen.contains("Plan: best possible · 1 turn · no limit")
  expect screen.contains(
    "│Brown is still short, with 24.0 t of 48.0. │\n│Turn B from White to Brown │"
  )
  expect screen.contains("Orders unfilled: 48.0 t now, 24.0 t afterwards.")
  expect screen.contains("enter accept escape back 1 to 9 limit the turns 0 any number")
  expect mill_after("b\r", mill) == mill.after(:move(1, brown))
}

test "a plan names a grade that it leaves outside its limits" {
  mill = mill_with([Stream { ..stream("Bran", 1000, 16, 5, white), reach: [white] }])
  expect screen_of(mill, "b").contains("White is still outside its limits.")
}

test "a plan with no turns says what it's the best of, and Enter changes nothing" {
  expect screen_after("b\rb").contains("This arrangement is already the best. ")
  expect screen_after("b\rb4").contains("already the best within this limit.")
  expect screen_after("lxb").contains("already the best with these locks.")
  expect screen_after("lxb\ru").contains("There's nothing to undo.")
}

// Its plan turns all twelve streams.
fn wasteful_mill() -> Mill {
  mill_with(List.filled_by(12, at => Stream {
    ..stream("S{at}", 100, 11, 0.4, feed),
    reach: [white, feed],
  }))
}

test "a long plan scrolls, and a digit limits it until 0 or the next b" {
  mill = wasteful_mill()
  expect not screen_of(mill, "b").contains("Turn S11")
  expect screen_of(mill, "b{each("j", down).repeat(30)}").contains("Turn S11 from Feed to White")
  expect screen_of(mill, "b{"j".repeat(30)}9").contains("Turn S0 from")
  expect screen_of(mill, "b9").contains("best possible · 9 turns · limit 9")
  expect screen_of(mill, "b9{each("0", "b", "{escape}b")}") == screen_of(mill, "b")
}

test "Esc from a plan leaves everything as it was, even after looking along the lanes" {
  expect screen_of(small_mill(), "bll", (32, 24)).contains("◂ Brown │Feed")
  expect screen_after("ljbh2ll{escape}") == screen_after("lj")
}

test "one u takes back a whole plan, unless any of its spouts is locked" {
  mill = wasteful_mill()
  expect mill_after("b\ru", mill) == mill
  expect screen_of(mill, "b\rjjxu").contains("Can't undo: S2 is locked.")
  expect mill_after("b\rjjxu", mill).streams_in(white).size == 12
}

test "g does nothing while a stream is held, or a suggestion, a plan or a dialog is shown" {
  var state = App.new(small_mill(), sheet_of(small_mill().after(:move(2, feed))))
  before = frame_after(edit state, each(" ", " l", "s", "b", "?", "q")).text()
  expect frame_after(edit state, "g").text() == before and state.mill == small_mill()
}

// None of this mill's streams is on its sheet.
fn screen_with_new_streams(count: Size, keys: Str, size: (Int, Int), prefix: Str = "N") -> Text {
  mill = mill_with(List.filled_by(count, at => stream("{prefix}{at}", 10, 11, 0.4, white)))
  var state = App.new(mill, sheet_of(small_mill()))
  squeezed(frame_after(edit state, keys, size)).replace("\n", " ")
}

test "g names as many streams as fit below the lanes, and counts the rest" {
  (size, ending) = each(
    ((80, 24), "N86 and 113 more."),
    ((40, 16), "N6 and 193 more."),
    ((120, 40), "N198, N199."),
  )
  screen = screen_with_new_streams(200, "g", size)
  expect screen.contains("Turned 0 spouts. Couldn't put back 200: N0, N1,")
  expect screen.contains(ending) and screen.contains("Tonnes 20.0") and screen.ends_with("q quit")
}

test "g's names leave the cursor in sight, aren't cut, and go at the next key" {
  expect screen_with_new_streams(200, "g", (80, 24)).contains("N0 10│")
  expect screen_with_new_streams(90, "g", (80, 24)).contains("N88, N89.")
  expect screen_with_new_streams(2, "g", (80, 24), "N".repeat(500)).contains("put back 2. space")
  expect screen_with_new_streams(2, "gu", (80, 24)).contains("There's nothing to undo. space")
}

test "a long list of moves that a reload lost leaves the lanes in sight" {
  mill = mill_with(List.filled_by(200, at => stream("N{at}", 10, 11, 0.4, white)))
  var printed = copy mill
  printed.arrange(List.filled(200, feed))
  var state = App.new(mill, sheet_of(printed))
  state.go_back()
  state.reload(small_mill(), :missing)
  screen = squeezed(frame_after(edit state, "")).replace("\n", " ")
  expect screen.contains("These can't go where you had put them: N0, N1,")
  expect screen.contains(" more (200 in all).") and screen.contains("Value 5,000.00")
}

test "a reload's notices all fit a standard screen, each with its count and its first names" {
  suffix = each("", "x".repeat(500))
  mill = mill_with(List.filled_by(200, at => stream("N{at}{suffix}", 10, 11, 0.4, white)))
  var printed = copy mill
  printed.arrange(List.filled(100, white) + List.filled(100, feed))
  locks = Set.of(List.filled_by(53, at => Size(99 - at)))
  var state = App.new(mill, sheet_of(printed), locks)
  state.go_back()

  // Of each fifty, the first are turned, the second gone, the third kept and the last lost.
  rows = mill.streams.map(row => Stream { ..row, lane: brown })
  short_of_reach = rows[150..].map(row => Stream { ..row, reach: [brown] })
  state.reload(mill_with(rows[..50] + rows[100..150] + short_of_reach), state.printing.sheet_file)

  screen = squeezed(frame_after(edit state, "")).replace("\n", " ")
  for (start, first) in [
    ("The table turned 50 spouts", "N0, N1,"),
    ("50 streams that were locked are gone", "N50, N51,"),
    ("Your lane was kept for 50 streams", "N100 (the table has Brown)"),
    ("These can't go where you had put them", "N150, N151,"),
  ] {
    expect screen.contains(if suffix.is_empty() { "{start}: {first}" } else { start })
  }

  for text in [notice.old_sheet, "(3 locked in all).", "(50 in all).", "Value 2,000.00", "q quit"] {
    expect screen.contains(text)
  }
}

test "the keys and the help fit a standard screen, and no key acts behind the help" {
  expect screen_after("")
    .contains("space pick up s suggest g go back u undo p print w save r reload ? help\nq quit")
  expect screen_after("?").contains("Choose a stream")
    and screen_after("?").contains("so it's valued as feed")
  expect screen_after("?").contains("b Show the best plan") and screen_after("?").contains("x Lock")
  expect screen_after("?").contains("g Go back to the settings on the last sheet.")
  expect screen_after("?l h{escape}") == screen_after("")
}

test "any keys on any screen can all be undone" (
  sketch: Sketch,
  picks: [u8; 6],
  choices: List<u8>,
  size: (u8, u8),
) {
  var state = App.new(sketch.mill(), sheet_of(examples.rearranged(sketch.mill(), picks)))
  var session = ui.Session.new((size.0, size.1 % 50))
  keys: List<Text> = ["h", "j", "k", "l", " ", "\r", "s", "b", "1", "g", "u", "?", escape]
  for choice in choices.first_items(30) {
    session.send_keys(keys[choice % keys.size])
    _ = session.render((edit provider) => with ui.View = edit provider {
      show(edit state, no_files)
    })
  }

  state.cancel()
  for _ in 0..30 { state.undo() }
  expect state.mill == sketch.mill()
}

// The keys follow a move, which may have been saved.
fn requests_after(keys: Str, is_saved: Bool) -> List<Request> {
  var state = App.new(small_mill()), session = ui.Session.new((80, 24)), made = List<Request>()
  _ = frame_after(edit state, "s\r")
  if is_saved { state.mark_saved() }
  session.send_keys(keys, uses_alt: false)
  _ = session.render((edit provider) => with ui.View = edit provider {
    show(edit state, (edit _state, request) => made.push(request))
  })

  made
}

// A save or a print that's refused tells the miller to reload.
test "wherever w saves or p prints, r reloads" {
  keys: List<Text> = ["h", " ", "\r", "s", "b", "u", "?", "q", escape]
  (route, is_saved) = ("{each(keys)}{each(keys)}", each(false, true))
  if not requests_after("{route}{each("w", "p")}", is_saved).is_empty() {
    expect requests_after("{route}r", is_saved) == [:reload]
  }
}

table Arrow | key: Str {
  left      | "h"
  down      | "\x1b[B"
  up        | "\x1b[A"
  right     | "l"
}

// The miller goes to a stream, picks it up or opens the suggestions, and then chooses a change.
data Attempt { before: [Arrow; 2], is_by_hand: Bool, after: [Arrow; 3] }

fn Attempt.keys(self) -> Text {
  start = if @is_by_hand { " " } else { "s" }
  @before.map(arrow => arrow.key).join("") + start + @after.map(arrow => arrow.key).join("")
}

// The rows from each lane's status down to its value.
fn lane_figures(screen: Str) -> Text { screen.lines()[2..10].join("\n") }

test "Enter gives the figures that were on the screen" (sketch: Sketch, attempts: [Attempt; 3]) {
  var state = App.new(sketch.mill())
  for attempt in attempts {
    shown = squeezed(frame_after(edit state, attempt.keys()))
    change = state.pending() else {
      state.cancel()
      continue
    }

    before = state.mill
    expect shown.contains(wording.change(before, change))
    accepted = squeezed(frame_after(edit state, "\r"))
    expect state.mill == before.after(change)
    expect lane_figures(accepted) == lane_figures(shown) and lane_figures(shown).count("Value") == 4
    expect shown.contains("Would be {figures.money(state.mill.day_value())} (")
  }
}

test "Enter gives the figures that a plan showed" (seed: u32, limit: Step) {
  var state = App.new(random_mill(seed, streams: 8, grades: 3, most_reach: 3))
  shown = squeezed(frame_after(edit state, "b{limit}"))
  accepted = squeezed(frame_after(edit state, "\r"))
  expect lane_figures(accepted) == lane_figures(shown) and lane_figures(shown).count("Value") == 4
  expect shown.contains("Would be {figures.money(state.mill.day_value())} (")
}
