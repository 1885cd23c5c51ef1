import ./examples {
  Sketch, Step, marks_on, sheet_of, small_grades, small_mill, small_streams, white,
}
import ./product { Product }
import ./sheet
import ./tables
import ./workbook { StreamRow, Workbook }

// Carries a stream to a lane that it reaches, as the keys do.
fn App.carry(edit self, stream: Size, to: Lane) {
  @point_at(stream)
  @pick_up()
  while @lane != to { @step_across((to - @lane).sign()) }
  @accept()
}

fn App.lock(edit self, stream: Size) {
  @point_at(stream)
  @toggle_lock()
}

// The notice, as a screen with room for every name has it.
fn App.said(self) -> Text { @fitted_notice(_ => true) else "" }

// What p would print.
fn App.page(self) -> Text { sheet.page(@mill, @printing.earlier, "") }

fn mill_of(book: Workbook) -> Mill {
  tables.read_mill(book.grades_text(), book.streams_text(), 10)
}

// What someone else does to the tables. The numbers choose a stream's row and a grade's.
type Revision =
  | raise_stream
  | add_stream
  | remove_stream
  | weigh_stream
  | turn_spout
  | shorten_reach
  | raise_grade
  | add_grade
  | remove_grade

data Edit { revision: Revision, stream: Step, grade: Step }

fn revise(edit book: Workbook, how: Edit, new_name: Str) {
  if book.streams.is_empty() { return }
  (at, grade_at) = (how.stream % book.streams.size, how.grade % book.grades.size)
  (row, grade) = (book.streams[at], book.grades[grade_at])
  match how.revision {
    :raise_stream => book.streams.swap(0, at)
    :add_stream => book.streams.insert(at, StreamRow { ..row, name: new_name })
    :remove_stream => _ = book.streams.remove(at)
    :weigh_stream => book.streams[at].flow = 123
    :turn_spout => book.streams[at].lane = row.reach[how.grade % row.reach.size]
    :shorten_reach => book.streams[at].reach.retain(name => name == row.lane or name != grade.name)
    :raise_grade => book.grades.swap(0, grade_at)
    :add_grade => book.grades.insert(grade_at, Product { ..grade, name: new_name })
    :remove_grade => if grade.name != "Feed" {
      _ = book.grades.remove(grade_at)
      for edit other in book.streams {
        other.reach = other.reach.map(name => if name == grade.name { "Feed" } else { name })
        if other.lane == grade.name { other.lane = "Feed" }
      }
    }
  }
}

// A stream's or a grade's name changes, or only its case does. Doing it again changes it back.
data Renaming { is_grade: Bool, is_only_case: Bool, row: Step }

fn Renaming.of(self, name: Str) -> Text {
  if @is_only_case {
    return if name == name.lower_ascii() { name.upper_ascii() } else { name.lower_ascii() }
  }

  if name.strip_suffix("'") is some(plain) { plain } else { "{name}'" }
}

fn rename(edit book: Workbook, how: Renaming) {
  if not how.is_grade {
    if edit book.streams.get(how.row) is some(row) { row.name = how.of(row.name) }
    return
  }

  edit grade = book.grades.get(how.row) else return
  if grade.name == "Feed" { return }
  (was, now) = (copy grade.name, how.of(grade.name))
  grade.name = now
  for edit row in book.streams {
    row.reach = row.reach.map(name => if name == was { now } else { name })
    if row.lane == was { row.lane = now }
  }
}

fn is_alike(name: Str, other: Str) -> Bool { name.equals_no_case_ascii(other) }

fn row_named(rows: [StreamRow], name: Str) -> StreamRow? {
  rows.first_where(row => is_alike(row.name, name))
}

// The miller moves streams, may save them part of the way, and locks or unlocks some. Then the
// tables change.
data Spell {
  moves: [(Step, Step); 4],
  saves_after: Step,
  locks: [Step?; 2],
  edits: [Edit; 4],
  renamings: [Renaming?; 3],
}

// Returns the tables as they were last loaded or saved.
fn Spell.work(self, edit state: App, take book: Workbook) -> Workbook {
  for done, (pick, turn) in @moves {
    stream = pick % state.mill.streams.size
    reach = state.mill.streams[stream].reach
    state.carry(stream, reach[turn % reach.size])
    if done == @saves_after {
      book = Workbook.of(state.mill)
      state.mark_saved()
    }
  }

  for pick in @locks {
    if pick is some(stream) { state.lock(stream % state.mill.streams.size) }
  }

  book
}

fn sentence(start: Str, names: [Text]) -> Text {
  if names.is_empty() { "" } else { " {start}: {names.join(", ")}." }
}

// A model of a reload. Returns the lanes that it should give, and what it should say.
fn reloaded(mine: Workbook, locked: [Text], saved: Workbook, fresh: Workbook) -> (Workbook, Text) {
  unsaved = mine.streams.filter(row => row_named(saved.streams, row.name)?.lane != row.lane)
  var expected = copy fresh, turned = List<Text>(), kept = List<Text>()
  for edit row in expected.streams {
    if row_named(unsaved, row.name) is some(moved) {
      lane = row.reach.first_where(name => is_alike(name, moved.lane)) else continue
      is_newer =
        row_named(saved.streams, row.name) is some(was) and not is_alike(was.lane, row.lane)
      if is_newer and row.lane != lane { kept.push("{row.name} (the table has {row.lane})") }
      row.lane = lane
    } else if row_named(mine.streams, row.name) is some(had) and not is_alike(had.lane, row.lane) {
      is_locked = locked.any(name => is_alike(name, row.name))
      turned.push(if is_locked { "{row.name} (locked)" } else { row.name })
    }
  }

  lost = unsaved.filter(moved => {
    not (row_named(expected.streams, moved.name) is some(row) and is_alike(row.lane, moved.lane))
  })

  gone = mine.streams
    .map(row => row.name)
    .filter(name => locked.has(name) and row_named(fresh.streams, name) is none)
  were_locked = gone.size.with_noun("stream that was locked is", "streams that were locked are")

  said = "Reloaded the tables."
    + sentence("The table turned {turned.size.with_noun("spout", "spouts")}", turned)
    + sentence("{were_locked} gone", gone)
    + sentence("Your lane was kept for {kept.size.with_noun("stream", "streams")}", kept)
    + sentence("These can't go where you had put them", lost.map(row => row.name))
  (expected, said)
}

test "reloading keeps each unsaved move that it can, takes all else from the tables, and says so" (
  sketch: Sketch,
  spells: [Spell; 4],
) {
  var state = App.new(sketch.mill()), book = Workbook.of(sketch.mill())
  var locked = List<Text>()
  for round, spell in spells {
    if book.streams.is_empty() { return }
    saved = spell.work(edit state, book)
    book = saved
    for at, how in spell.edits { revise(edit book, how, "New {round}.{at}") }
    for how in spell.renamings {
      if how is some(renaming) { rename(edit book, renaming) }
    }

    // Only the miller can take a lock off a name, and only while the table has it.
    locked = locked.filter(name => row_named(saved.streams, name) is none) + locked_names(state)
    (expected, said) = reloaded(Workbook.of(state.mill), locked, saved, book)
    state.reload(mill_of(book), :missing)
    expect state.mill == mill_of(expected) and state.is_saved() == (expected == book)
    for at, row in book.streams {
      expect state.locks.has(at) == locked.any(name => is_alike(name, row.name))
    }

    expect state.said() == said
  }
}

fn locked_names(state: App) -> List<Text> { state.locks.map(at => state.mill.streams[at].name) }

test "a reload keeps locks by name, and still takes a locked spout's lane from the table" {
  var state = App.new(small_mill())
  for stream in [1, 2] { state.lock(stream) }

  edited = small_streams
    .replace("C1,", "C0,100,11,0.4,White,White\nC1,")
    .replace("B1,300,13,0.6,White|Brown|Feed,Brown", "b1,300,13,0.6,White|Brown|Feed,Feed")
    .replace("B2", "B9")
  state.reload(tables.read_mill(small_grades, edited, 10), :missing)
  expect locked_names(state) == ["b1"] and state.mill.streams[2].lane == examples.feed
  expect state.suggestions.value.all(found => found.change.stream() != 2)
}

test "a name whose case has changed keeps its move, and its mark on the sheet" {
  var state = App.new(small_mill())
  state.carry(1, white)
  (spout, grade) = (each("B1", "b1"), each("White", "WHITE"))
  state.reload(
    tables.read_mill(small_grades.replace("White", grade), small_streams.replace("B1", spout), 10),
    :missing,
  )
  expect state.said() == "Reloaded the tables."
  expect marks_on(state.page()) == ["{spout} 300 {grade} <- TURN from Brown"]
}

test "a spout that a reload added is marked on the sheet once it's moved" {
  var state = App.new(small_mill())
  state.reload(
    tables.read_mill(small_grades, "{small_streams}B3,10,12,0.5,White|Brown,Brown", 10),
    :missing,
  )
  expect marks_on(state.page()).is_empty()

  state.carry(4, white)
  state.mark_saved()
  state.reload(state.saved, :missing)
  expect marks_on(state.page()) == ["B3 10 White <- TURN from Brown"]
}

fn mill_with_b3(lane: Str) -> Mill {
  tables.read_mill(small_grades, "{small_streams}B3,10,12,0.5,White|Brown|Feed,{lane}", 10)
}

test "a spout's lane on the first sheet is later than the lane that a reload added it in" {
  var state = App.new(small_mill(), sheet_of(mill_with_b3("Feed")))
  state.reload(mill_with_b3("Brown"), :missing)
  state.carry(4, white)
  expect marks_on(state.page()) == ["B3 10 White <- TURN from Feed"]
}

test "a spout that's removed and added again has both of those lanes" {
  var state = App.new(mill_with_b3("White"))
  state.reload(small_mill(), :missing)
  state.reload(mill_with_b3("Brown"), :missing)
  expect marks_on(state.page()) == ["B3 10 Brown <- TURN from White"]
  state.carry(4, white)
  expect marks_on(state.page()) == ["B3 10 White <- TURN from Brown"]
}

test "a lane that was only saved or reloaded isn't an earlier setting" {
  var state = App.new(mill_with_b3("White"))
  state.reload(mill_with_b3("Brown"), :missing)
  state.carry(4, examples.feed)
  state.mark_saved()
  state.carry(4, white)
  expect marks_on(state.page()).is_empty()
}

test "a renamed stream or grade is a new one" {
  var state = App.new(small_mill().after(:move(1, white)))
  streams = small_streams.replace("B1", "B9").replace("White", "Fine")
  state.reload(tables.read_mill(small_grades.replace("White", "Fine"), streams, 10), :missing)
  expect marks_on(state.page()) == ["C1 1,000 Fine <- TURN from White"]
}

test "a failed print counts if its file can't be read back" {
  var state = App.new(small_mill())
  state.carry(1, white)
  state.mark_print_failed(:unreadable)
  state.undo()
  expect marks_on(state.page()) == ["B1 300 Brown <- TURN from White"]
}

test "going back takes each lane that it can from the sheet, and reports the other streams" (
  sketch: Sketch,
  picks: [u8; 5],
  edits: List<Edit>,
  locked: Step,
) {
  printed = examples.rearranged(sketch.mill(), picks)
  var book = Workbook.of(sketch.mill())
  for at, how in edits.first_items(4) { revise(edit book, how, "New {at}") }
  var state = App.new(mill_of(book), sheet_of(printed), Set.of([Size(locked)]))

  var expected = copy book, turned = 0, left = List<Text>()
  for at, row in book.streams {
    on_sheet = Workbook.of(printed).streams.filter(other => other.name == row.name)
    match on_sheet {
      [was] if was.lane == row.lane => {}
      [was] if row.reach.has(was.lane) and at != locked => {
        expected.streams[at].lane = was.lane
        turned += 1
      }
      else => left.push(row.name)
    }
  }

  state.go_back()
  expect state.mill == mill_of(expected) and state.is_saved() == (turned == 0)
  expect state.said().contains("as on the sheet") == left.is_empty()
  expect state.said().starts_with("Turned {turned} spout") == (turned > 0 or not left.is_empty())
  expect state.said().ends_with("put back {left.size}: {left.join(", ")}.") == not left.is_empty()
  expect state.notice is some(:went_back(_, not_put_back))
    and not_put_back.map(at => state.mill.streams[at].name) == left

  state.undo()
  expect state.mill == mill_of(book) and state.said().contains("nothing to undo") == (turned == 0)
}

test "going back leaves a spout that's locked or no longer reaches, and turns the others" {
  printed = small_mill().after(:move(1, white)).after(:move(2, examples.feed))
  is_locked = each(false, true)
  streams = if is_locked {
    Text(small_streams)
  } else {
    small_streams.replace("0.6,White|", "0.6,")
  }

  var state = App.new(tables.read_mill(small_grades, streams, 10), sheet_of(printed))
  if is_locked { state.lock(1) }
  state.go_back()
  expect state.mill == state.saved.after(:move(2, examples.feed))
  expect state.said() == "Turned 1 spout. Couldn't put back 1: B1."
}

test "a name's case, a spout that's gone and a lock in the right lane don't stop going back" {
  recased = tables.read_mill(small_grades.upper_ascii(), small_streams.lower_ascii(), 10)
  var state = App.new(recased, sheet_of(mill_with_b3("Feed").after(:move(1, white))))
  state.lock(0)
  state.go_back()
  expect state.mill == recased.after(:move(1, white))
  expect state.said() == "Turned 1 spout. Every stream is now as on the sheet."
}

test "once the sheet is found to be gone or spoiled, going back doesn't use an older one" {
  var state = App.new(small_mill(), sheet_of(small_mill().after(:move(1, white))))
  (found, reason) = each(
    (SheetFile.missing, "no sheet"),
    (SheetFile.unreadable, "can't be read"),
    (SheetFile.not_a_sheet, "can't be read"),
    (SheetFile.doubled(Frozen.of(state.printing.sheet_file.settings())), "Can't tell"),
  )
  if each(false, true) { state.reload(small_mill(), found) } else { state.mark_print_failed(found) }
  state.go_back()
  expect state.mill == small_mill()
  expect state.said().contains(reason)
}
