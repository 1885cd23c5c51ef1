import ./examples { Sketch, Step, small_grades, small_mill, small_streams, white }
import ./product { Product }
import ./sheet
import ./tables
import ./workbook { StreamRow, Workbook }

// Carries a stream to a lane that it reaches, as the keys do.
fn App.carry(edit self, stream: Size, to: Lane) {
  @point_at(stream)
  @pick_up()
  while @lane != to { @step_across((to - @lane).sign()) }
  @accept()
}

fn mill_of(book: Workbook) -> Mill {
  tables.read_mill(book.grades_text(), book.streams_text(), 10)
}

// What someone else does to the tables. The numbers choose a stream's row and a grade's.
type Revision =
  | raise_stream
  | add_stream
  | remove_stream
  | weigh_stream
  | turn_spout
  | shorten_reach
  | raise_grade
  | add_grade
  | remove_grade

data Edit { revision: Revision, stream: Step, grade: Step }

fn revise(edit book: Workbook, how: Edit, new_name: Str) {
  if book.streams.is_empty() { return }
  (at, grade_at) = (how.stream % book.streams.size, how.grade % book.grades.size)
  (row, grade) = (book.streams[at], book.grades[grade_at])
  match how.revision {
    :raise_stream => book.streams.swap(0, at)
    :add_stream => book.streams.insert(at, StreamRow { ..row, name: new_name })
    :remove_stream => _ = book.streams.remove(at)
    :weigh_stream => book.streams[at].flow = 123
    :turn_spout => book.streams[at].lane = row.reach[how.grade % row.reach.size]
    :shorten_reach => book.streams[at].reach.retain(name => name == row.lane or name != grade.name)
    :raise_grade => book.grades.swap(0, grade_at)
    :add_grade => book.grades.insert(grade_at, Product { ..grade, name: new_name })
    :remove_grade => if grade.name != "Feed" {
      _ = book.grades.remove(grade_at)
      for edit other in book.streams {
        other.reach = other.reach.map(name => if name == grade.name { "Feed" } else { name })
        if other.lane == grade.name { other.lane = "Feed" }
      }
    }
  }
}

// The miller moves streams, and may save them part of the way. Then the tables change.
data Spell { moves: [(Step, Step); 4], saves_after: Step, edits: [Edit; 4] }

test "reloading keeps or reports each unsaved move, and takes all else from the tables" (
  sketch: Sketch,
  spells: [Spell; 3],
) {
  var state = App.new(sketch.mill()), book = Workbook.of(sketch.mill())
  for round, spell in spells {
    if book.streams.is_empty() { return }
    for done, (pick, turn) in spell.moves {
      stream = pick % state.mill.streams.size
      reach = state.mill.streams[stream].reach
      state.carry(stream, reach[turn % reach.size])
      if done == spell.saves_after {
        book = Workbook.of(state.mill)
        state.mark_saved()
      }
    }

    unsaved = Workbook.of(state.mill).streams
      .filter(mine => book.streams.any(row => row.name == mine.name and row.lane != mine.lane))
    for at, how in spell.edits { revise(edit book, how, "New {round}.{at}") }

    var expected = copy book, lost = List<Text>()
    for mine in unsaved {
      if expected.streams.find_where(row => row.name == mine.name and row.reach.has(mine.lane))
          is some(at) {
        expected.streams[at].lane = mine.lane
      } else {
        lost.push(mine.name)
      }
    }

    state.reload(mill_of(book), :missing)
    expect state.mill == mill_of(expected) and state.is_saved() == (expected == book)
    report = if lost.is_empty() {
      ""
    } else {
      " These can't go where you had put them: {lost.join(", ")}."
    }

    expect state.notice == "Reloaded the tables.{report}"
  }
}

fn locked_names(state: App) -> List<Text> { state.locks.map(at => state.mill.streams[at].name) }

test "a reload keeps locks by name, and still takes a locked spout's lane from the table" {
  var state = App.new(small_mill())
  for stream in [1, 2] {
    state.point_at(stream)
    state.toggle_lock()
  }

  edited = small_streams
    .replace("C1,", "C0,100,11,0.4,White,White\nC1,")
    .replace("B1,300,13,0.6,White|Brown|Feed,Brown", "b1,300,13,0.6,White|Brown|Feed,Feed")
    .replace("B2", "B9")
  state.reload(tables.read_mill(small_grades, edited, 10), :missing)
  expect locked_names(state) == ["b1"] and state.mill.streams[2].lane == examples.feed
  expect state.suggestions.value.all(found => found.change.stream() != 2)
}

fn turns_on_the_sheet(state: App) -> List<Text> {
  lines =
    sheet.settings(state.mill, state.earlier, "").lines().map(line => line.words().list().join(" "))
  lines.filter(line => line.contains("TURN"))
}

test "a name whose case has changed keeps its move, and its mark on the sheet" {
  var state = App.new(small_mill())
  state.carry(1, white)
  (spout, grade) = (each("B1", "b1"), each("White", "WHITE"))
  state.reload(
    tables.read_mill(small_grades.replace("White", grade), small_streams.replace("B1", spout), 10),
    :missing,
  )
  expect state.notice == "Reloaded the tables."
  expect turns_on_the_sheet(state) == ["{spout} 300 {grade} <- TURN from Brown"]
}

test "a spout that a reload added is marked on the sheet once it's moved" {
  var state = App.new(small_mill())
  state.reload(
    tables.read_mill(small_grades, "{small_streams}B3,10,12,0.5,White|Brown,Brown", 10),
    :missing,
  )
  expect turns_on_the_sheet(state).is_empty()

  state.carry(4, white)
  state.mark_saved()
  state.reload(state.saved, :missing)
  expect turns_on_the_sheet(state) == ["B3 10 White <- TURN from Brown"]
}

fn mill_with_b3(lane: Str) -> Mill {
  tables.read_mill(small_grades, "{small_streams}B3,10,12,0.5,White|Brown|Feed,{lane}", 10)
}

test "a spout's lane on the first sheet is later than the lane that a reload added it in" {
  var state = App.new(small_mill(), :holds(Frozen.of(Sheet.of(mill_with_b3("Feed")))))
  state.reload(mill_with_b3("Brown"), :missing)
  state.carry(4, white)
  expect turns_on_the_sheet(state) == ["B3 10 White <- TURN from Feed"]
}

test "a spout that's removed and added again has both of those lanes" {
  var state = App.new(mill_with_b3("White"))
  state.reload(small_mill(), :missing)
  state.reload(mill_with_b3("Brown"), :missing)
  expect turns_on_the_sheet(state) == ["B3 10 Brown <- TURN from White"]
  state.carry(4, white)
  expect turns_on_the_sheet(state) == ["B3 10 White <- TURN from Brown"]
}

test "a lane that was only saved or reloaded isn't an earlier setting" {
  var state = App.new(mill_with_b3("White"))
  state.reload(mill_with_b3("Brown"), :missing)
  state.carry(4, examples.feed)
  state.mark_saved()
  state.carry(4, white)
  expect turns_on_the_sheet(state).is_empty()
}

test "a renamed stream or grade is a new one" {
  var state = App.new(small_mill().after(:move(1, white)))
  streams = small_streams.replace("B1", "B9").replace("White", "Fine")
  state.reload(tables.read_mill(small_grades.replace("White", "Fine"), streams, 10), :missing)
  expect turns_on_the_sheet(state) == ["C1 1,000 Fine <- TURN from White"]
}

test "a failed print counts if its file can't be read back" {
  var state = App.new(small_mill())
  state.carry(1, white)
  state.mark_print_failed(:unreadable)
  state.undo()
  expect turns_on_the_sheet(state) == ["B1 300 Brown <- TURN from White"]
}
