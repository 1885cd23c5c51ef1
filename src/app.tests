import ./examples { Sketch, Step, small_grades, small_mill, small_streams, white }
import ./product { Product }
import ./sheet
import ./tables
import ./workbook { StreamRow, Workbook }

// Carries a stream to a lane that it reaches, as the keys do.
fn App.carry(edit self, stream: Size, to: Lane) {
  @point_at(stream)
  @pick_up()
  while @lane != to { @step_across((to - @lane).sign()) }
  @accept()
}

// The notice, as a screen with room for every name has it.
fn App.said(self) -> Text { @fitted_notice(_ => true) }

fn mill_of(book: Workbook) -> Mill {
  tables.read_mill(book.grades_text(), book.streams_text(), 10)
}

// What someone else does to the tables. The numbers choose a stream's row and a grade's.
type Revision =
  | raise_stream
  | add_stream
  | remove_stream
  | weigh_stream
  | turn_spout
  | shorten_reach
  | raise_grade
  | add_grade
  | remove_grade

data Edit { revision: Revision, stream: Step, grade: Step }

fn revise(edit book: Workbook, how: Edit, new_name: Str) {
  if book.streams.is_empty() { return }
  (at, grade_at) = (how.stream % book.streams.size, how.grade % book.grades.size)
  (row, grade) = (book.streams[at], book.grades[grade_at])
  match how.revision {
    :raise_stream => book.streams.swap(0, at)
    :add_stream => book.streams.insert(at, StreamRow { ..row, name: new_name })
    :remove_stream => _ = book.streams.remove(at)
    :weigh_stream => book.streams[at].flow = 123
    :turn_spout => book.streams[at].lane = row.reach[how.grade % row.reach.size]
    :shorten_reach => book.streams[at].reach.retain(name => name == row.lane or name != grade.name)
    :raise_grade => book.grades.swap(0, grade_at)
    :add_grade => book.grades.insert(grade_at, Product { ..grade, name: new_name })
    :remove_grade => if grade.name != "Feed" {
      _ = book.grades.remove(grade_at)
      for edit other in book.streams {
        other.reach = other.reach.map(name => if name == grade.name { "Feed" } else { name })
        if other.lane == grade.name { other.lane = "Feed" }
      }
    }
  }
}

// The miller moves streams, and may save them part of the way. Then the tables change.
data Spell { moves: [(Step, Step); 4], saves_after: Step, edits: [Edit; 4] }

test "reloading keeps or reports each unsaved move, and takes all else from the tables" (
  sketch: Sketch,
  spells: [Spell; 3],
) {
  var state = App.new(sketch.mill()), book = Workbook.of(sketch.mill())
  for round, spell in spells {
    if book.streams.is_empty() { return }
    for done, (pick, turn) in spell.moves {
      stream = pick % state.mill.streams.size
      reach = state.mill.streams[stream].reach
      state.carry(stream, reach[turn % reach.size])
      if done == spell.saves_after {
        book = Workbook.of(state.mill)
        state.mark_saved()
      }
    }

    unsaved = Workbook.of(state.mill).streams
      .filter(mine => book.streams.any(row => row.name == mine.name and row.lane != mine.lane))
    for at, how in spell.edits { revise(edit book, how, "New {round}.{at}") }

    var expected = copy book, lost = List<Text>()
    for mine in unsaved {
      if expected.streams.find_where(row => row.name == mine.name and row.reach.has(mine.lane))
          is some(at) {
        expected.streams[at].lane = mine.lane
      } else {
        lost.push(mine.name)
      }
    }

    state.reload(mill_of(book), :missing)
    expect state.mill == mill_of(expected) and state.is_saved() == (expected == book)
    report = if lost.is_empty() {
      ""
    } else {
      " These can't go where you had put them: {lost.join(", ")}."
    }

    expect state.said() == "Reloaded the tables.{report}"
  }
}

fn locked_names(state: App) -> List<Text> { state.locks.map(at => state.mill.streams[at].name) }

test "a reload keeps locks by name, and still takes a locked spout's lane from the table" {
  var state = App.new(small_mill())
  for stream in [1, 2] { state.lock(stream) }

  edited = small_streams
    .replace("C1,", "C0,100,11,0.4,White,White\nC1,")
    .replace("B1,300,13,0.6,White|Brown|Feed,Brown", "b1,300,13,0.6,White|Brown|Feed,Feed")
    .replace("B2", "B9")
  state.reload(tables.read_mill(small_grades, edited, 10), :missing)
  expect locked_names(state) == ["b1"] and state.mill.streams[2].lane == examples.feed
  expect state.suggestions.value.all(found => found.change.stream() != 2)
}

fn turns_on_the_sheet(state: App) -> List<Text> {
  lines =
    sheet.settings(state.mill, state.earlier, "").lines().map(line => line.words().list().join(" "))
  lines.filter(line => line.contains("TURN"))
}

test "a name whose case has changed keeps its move, and its mark on the sheet" {
  var state = App.new(small_mill())
  state.carry(1, white)
  (spout, grade) = (each("B1", "b1"), each("White", "WHITE"))
  state.reload(
    tables.read_mill(small_grades.replace("White", grade), small_streams.replace("B1", spout), 10),
    :missing,
  )
  expect state.said() == "Reloaded the tables."
  expect turns_on_the_sheet(state) == ["{spout} 300 {grade} <- TURN from Brown"]
}

test "a spout that a reload added is marked on the sheet once it's moved" {
  var state = App.new(small_mill())
  state.reload(
    tables.read_mill(small_grades, "{small_streams}B3,10,12,0.5,White|Brown,Brown", 10),
    :missing,
  )
  expect turns_on_the_sheet(state).is_empty()

  state.carry(4, white)
  state.mark_saved()
  state.reload(state.saved, :missing)
  expect turns_on_the_sheet(state) == ["B3 10 White <- TURN from Brown"]
}

fn mill_with_b3(lane: Str) -> Mill {
  tables.read_mill(small_grades, "{small_streams}B3,10,12,0.5,White|Brown|Feed,{lane}", 10)
}

test "a spout's lane on the first sheet is later than the lane that a reload added it in" {
  var state = App.new(small_mill(), :holds(Frozen.of(Sheet.of(mill_with_b3("Feed")))))
  state.reload(mill_with_b3("Brown"), :missing)
  state.carry(4, white)
  expect turns_on_the_sheet(state) == ["B3 10 White <- TURN from Feed"]
}

test "a spout that's removed and added again has both of those lanes" {
  var state = App.new(mill_with_b3("White"))
  state.reload(small_mill(), :missing)
  state.reload(mill_with_b3("Brown"), :missing)
  expect turns_on_the_sheet(state) == ["B3 10 Brown <- TURN from White"]
  state.carry(4, white)
  expect turns_on_the_sheet(state) == ["B3 10 White <- TURN from Brown"]
}

test "a lane that was only saved or reloaded isn't an earlier setting" {
  var state = App.new(mill_with_b3("White"))
  state.reload(mill_with_b3("Brown"), :missing)
  state.carry(4, examples.feed)
  state.mark_saved()
  state.carry(4, white)
  expect turns_on_the_sheet(state).is_empty()
}

test "a renamed stream or grade is a new one" {
  var state = App.new(small_mill().after(:move(1, white)))
  streams = small_streams.replace("B1", "B9").replace("White", "Fine")
  state.reload(tables.read_mill(small_grades.replace("White", "Fine"), streams, 10), :missing)
  expect turns_on_the_sheet(state) == ["C1 1,000 Fine <- TURN from White"]
}

test "a failed print counts if its file can't be read back" {
  var state = App.new(small_mill())
  state.carry(1, white)
  state.mark_print_failed(:unreadable)
  state.undo()
  expect turns_on_the_sheet(state) == ["B1 300 Brown <- TURN from White"]
}

fn sheet_of(mill: Mill) -> SheetFile { :holds(Frozen.of(Sheet.of(mill))) }

fn App.lock(edit self, stream: Size) {
  @point_at(stream)
  @toggle_lock()
}

test "going back takes each lane that it can from the sheet, and reports the other streams" (
  sketch: Sketch,
  picks: [u8; 5],
  edits: List<Edit>,
  locked: Step,
) {
  printed = examples.rearranged(sketch.mill(), picks)
  var book = Workbook.of(sketch.mill())
  for at, how in edits.first_items(4) { revise(edit book, how, "New {at}") }
  var state = App.new(mill_of(book), sheet_of(printed), Set.of([Size(locked)]))

  var expected = copy book, turned = 0, left = List<Text>()
  for at, row in book.streams {
    on_sheet = Workbook.of(printed).streams.filter(other => other.name == row.name)
    match on_sheet {
      [was] if was.lane == row.lane => {}
      [was] if row.reach.has(was.lane) and at != locked => {
        expected.streams[at].lane = was.lane
        turned += 1
      }
      else => left.push(row.name)
    }
  }

  state.go_back()
  expect state.mill == mill_of(expected) and state.is_saved() == (turned == 0)
  expect state.notice.contains("as on the sheet") == left.is_empty()
  expect state.notice.starts_with("Turned {turned} spout") == (turned > 0 or not left.is_empty())
  expect state.said().ends_with("put back {left.size}: {left.join(", ")}.") == not left.is_empty()
  expect state.named.not_put_back.map(at => state.mill.streams[at].name) == left

  state.undo()
  expect state.mill == mill_of(book) and state.notice.contains("nothing to undo") == (turned == 0)
}

test "going back leaves a spout that's locked or no longer reaches, and turns the others" {
  printed = small_mill().after(:move(1, white)).after(:move(2, examples.feed))
  is_locked = each(false, true)
  streams = if is_locked {
    Text(small_streams)
  } else {
    small_streams.replace("0.6,White|", "0.6,")
  }

  var state = App.new(tables.read_mill(small_grades, streams, 10), sheet_of(printed))
  if is_locked { state.lock(1) }
  state.go_back()
  expect state.mill == state.saved.after(:move(2, examples.feed))
  expect state.said() == "Turned 1 spout. Couldn't put back 1: B1."
}

test "a name's case, a spout that's gone and a lock in the right lane don't stop going back" {
  recased = tables.read_mill(small_grades.upper_ascii(), small_streams.lower_ascii(), 10)
  var state = App.new(recased, sheet_of(mill_with_b3("Feed").after(:move(1, white))))
  state.lock(0)
  state.go_back()
  expect state.mill == recased.after(:move(1, white))
  expect state.notice == "Turned 1 spout. Every stream is now as on the sheet."
}

test "once the sheet is found to be gone or spoiled, going back doesn't use an older one" {
  var state = App.new(small_mill(), sheet_of(small_mill().after(:move(1, white))))
  found = each(SheetFile.missing, :unreadable, :not_a_sheet)
  if each(false, true) { state.reload(small_mill(), found) } else { state.mark_print_failed(found) }
  state.go_back()
  expect state.mill == small_mill()
  expect state.notice.contains(if found is :missing { "no sheet" } else { "can't be read" })
}
