// The state of the interface, and what the miller can do to it. Nothing here knows about the
// screen.
import unicode { name_key }
import ./advice { Suggestion }
import ./by_name { follows, is_turned_since, name_keys, names_lane, settings_of }
import ./history { History }
import ./mill { Change, Lane, Locks, Mill, earnings, has_same_figures, keeps_locks, turns_into }
import ./notice { Notice }
import ./plan { Plan }
import ./printing { Printing }
import ./reload { Report }
import ./search { Limit }
import ./sheet { Sheet }
import ./sheet_file { SheetFile }

// A stream that has been picked up. It would go to the cursor's lane, in exchange for `partner` if
// there is one.
pub data Hold { stream: Size, partner: Size? = none }

pub type Mode =
  | browsing
  | holding(Hold)
  | advising(chosen: Size)
  | planning(Plan, home: Lane)  // `home` is the lane that the cursor came from.
  | reading(title: Text, page: Text)
  | leaving

// `mill` is the arrangement that the miller has accepted. A preview is never stored in it.
pub type App {
  pub readonly mill: Mill,
  // The mill as its files have it.
  pub readonly saved: Mill,
  has_save_failed: Bool = false,
  pub readonly printing: Printing,
  pub readonly locks: Locks,
  // The locked streams that a reload has removed, by the keys of their names.
  absent_locks: Set<Text> = Set(),
  // It's frozen because the state is copied at every key, and a large mill has many.
  pub readonly suggestions: Frozen<List<Suggestion>>,
  pub readonly mode: Mode = :browsing,
  // The cursor's lane, and its row among that lane's streams.
  pub readonly lane: Lane = 0,
  row: Size = 0,
  history: History,
  // The answer to the last key, if it needs one.
  pub readonly notice: Notice? = none,
}
  // What's suggested was worked out for the arrangement as it is now.
  claim every found in @suggestions.value { advice.is_suggested(@mill, @locks, found) }

  // It's all that the search finds, in the search's order.
  claim @suggestions.value == advice.suggestions(@mill, @locks)

  // A held stream is over a lane that it reaches, and over a stream only if they can swap.
  claim @lane < @mill.products.size
  claim if @mode is :holding(hold) { can_hold(@mill, hold, @lane) }
  claim if @mode is :advising(chosen) { chosen < @suggestions.value.size }

  // A plan that's shown keeps the rules for the arrangement and the locks as they are now.
  claim if @mode is :planning(shown, home) {
    plan.is_sound(@mill, @locks, shown.limit, shown.outcome.value) and home < @mill.products.size
  }

  // A locked spout is never in the miller's hand, and only the tables can set it to another lane.
  claim if @mode is :holding(hold) {
    not @locks.has(hold.stream) and if hold.partner is some(partner) { not @locks.has(partner) }
  }

  claim every method except [reload] { keeps_locks(old @mill, old @locks, @mill) }
  claim every method except [toggle_lock, reload] { identical(@locks, old @locks) }

  // The miller can only turn spouts, and never changes a figure.
  claim has_same_figures(@mill, @saved)

  // Every change can be undone.
  claim @history.ends_at(@mill)

  // Looking, previewing, locking, saving and printing leave the arrangement and its history alone.
  claim every method except [accept, go_back, undo, change_to, settle_on, reload] {
    @mill == old @mill and @history.earlier == old @history.earlier
  }

  claim every method except [mark_saved, mark_save_failed, reload] { @saved == old @saved }
  claim every method except [mark_printed, mark_print_failed] {
    @printing.last_printed == old @printing.last_printed
      and @printing.has_failed == old @printing.has_failed
  }

  claim every method except [note_sheet, mark_printed, mark_print_failed, reload] {
    identical(@printing.sheet_file, old @printing.sheet_file)
  }

  // No sheet's settings are ever forgotten.
  claim every method { @printing.earlier.keeps_sheets_of(old @printing.earlier) }

spec fn can_hold(mill: Mill, hold: Hold, lane: Lane) -> Bool {
  hold.stream < mill.streams.size
    and mill.streams[hold.stream].reach.has(lane)
    and if hold.partner is some(partner) {
      mill.allows(:swap(hold.stream, partner)) and mill.streams[partner].lane == lane
    }
}

pub fn App.new(
  take mill: Mill,
  take sheet_file: SheetFile = :missing,
  take locks: Locks = Set(),
) -> App {
  claim result.mill == old mill and result.saved == old mill and result.history.earlier.is_empty()

  var state = App {
    suggestions: Frozen.of(advice.suggestions(mill, locks)),
    locks,
    saved: mill,
    printing: Printing.new(mill, sheet_file),
    history: History.new(),
    mill,
  }

  if state.has_old_sheet() { state.tell(:old_sheet) }
  state
}

pub fn App.tell(edit self, take notice: Notice) { @notice = notice }

pub fn App.clear_notice(edit self) { @notice = none }

// The notice's words, with as many of its streams' names as fit.
pub fn App.fitted_notice(self, fits: fn(Str) -> Bool) -> Text? {
  (try @notice).message(@saved, @locks, fits)
}

// The stream under the cursor, or none if its lane is empty. In a lane with too few streams it's
// the last, and the row is remembered for the next lane.
pub fn App.selected(self) -> Size? {
  if @mode is :holding(hold) { return hold.partner else hold.stream }
  streams = @mill.streams_in(@lane)
  streams.get(@row) else streams.last()
}

// The move or swap that Enter would make.
pub fn App.pending(self) -> Change? {
  claim if result is some(change) { @mill.allows(change) }

  match @mode {
    :holding(hold) if hold.partner is some(partner) => :swap(hold.stream, partner)
    :holding(hold) if @mill.streams[hold.stream].lane != @lane => :move(hold.stream, @lane)
    :advising(chosen) => @suggestions.value[chosen].change
    :holding(_) | :browsing | :planning(_, _) | :reading(_, _) | :leaving => none
  }
}

// The mill as Enter would leave it.
pub fn App.preview(self) -> Mill {
  claim if @pending() is some(change) {
    turns_into(@mill, change, result)
  } else if @mode is :planning(shown, _) {
    result == shown.outcome.value
  } else {
    result == @mill
  }

  // A held stream is in the cursor's lane, and its partner is where it came from.
  claim if @mode is :holding(hold) { result.streams[hold.stream].lane == @lane }
  claim if @mode is :holding(hold) and hold.partner is some(partner) {
    result.streams[partner].lane == @mill.streams[hold.stream].lane
  }

  if @mode is :planning(shown, _) { return shown.outcome.value }
  if @pending() is some(change) { @mill.after(change) } else { @mill }
}

// `step` is -1 for left or 1 for right. A held stream skips the lanes that it can't reach.
pub fn App.step_across(edit self, step: Int) {
  var lane = @lane + step
  while 0 <= lane < @mill.products.size {
    if @can_visit(lane) {
      @lane = lane
      if edit @mode is :holding(hold) { hold.partner = none }
      return
    }

    lane += step
  }
}

pub fn App.can_visit(self, lane: Lane) -> Bool {
  if @mode is :holding(hold) { @mill.streams[hold.stream].reach.has(lane) } else { true }
}

// `step` is -1 for up or 1 for down. A held stream goes through those that it can swap with,
// and passes over any that are locked.
pub fn App.step_down(edit self, step: Int) {
  streams = @mill.streams_in(@lane)
  if @mode is :holding(hold) {
    partners = streams.filter(other => @mill.allows(:swap(hold.stream, other)))
    var row = (partners.find_where(other => hold.partner == other) else -1) + step
    var passed = List<Size>()
    while partners.get(row) is some(other) and @locks.has(other) {
      passed.push(other)
      row += step
    }

    if not passed.is_empty() { @tell(:locks_stop_swap(passed)) }
    if row < partners.size {
      @mode = :holding(Hold { ..hold, partner: partners.get(row) })
    }
  } else {
    row = min(@row, streams.size - 1) + step
    if 0 <= row < streams.size { @row = row }
  }
}

pub fn App.pick_up(edit self) {
  at = @selected() else return @tell(:no_stream_to_pick_up)
  if @locks.has(at) { return @tell(:lock_stops_pick_up(at)) }
  if @mill.streams[at].reach.size == 1 { return @tell(:no_other_lane(at)) }

  @mode = :holding(Hold { stream: at })
}

// Locks the stream under the cursor, or unlocks it.
pub fn App.toggle_lock(edit self) {
  at = @selected() else return @tell(:no_stream_to_lock)
  @mode = :browsing
  if @locks.has(at) { _ = @locks.swap_remove(at) } else { @locks.add(at) }
  @suggestions = Frozen.of(advice.suggestions(@mill, @locks))
}

// Previews the suggestion at this position, with the cursor's lane as the one that it fills.
pub fn App.consider(edit self, chosen: Size) {
  found = @suggestions.value.get(chosen) else return @tell(:nothing_to_suggest)
  @lane = @mill.transfer(found.change).to
  @mode = :advising(chosen)
}

// Previews the best plan within this limit, in place of any that's shown.
pub fn App.show_plan(edit self, limit: Limit) {
  claim @mode is :planning(shown, _) and shown == plan.best(@mill, @locks, limit)

  home = if @mode is :planning(_, lane) { lane } else { @lane }
  @mode = :planning(plan.best(@mill, @locks, limit), home)
}

pub fn App.accept(edit self) {
  claim @mill == (old self).preview() and @mode is :browsing
  claim @history.earlier == old @history.earlier + if @mill == old @mill { [] } else { [old @mill] }

  // Taking a suggestion earns just what it said, and harms no grade.
  claim if (old @mode) is :advising(chosen) {
    advice.is_improvement(old @mill, @mill)
      and earnings(@mill) == earnings(old @mill) + (old @suggestions).value[chosen].gain
  }

  // Taking a plan harms no grade, keeps to its limit, and gives an arrangement that ranks no lower.
  claim if (old @mode) is :planning(shown, _) {
    plan.is_sound(old @mill, @locks, shown.limit, @mill)
  }

  outcome = @preview()
  if @pending() is some(change) {
    proof advice.assessment_is_right(@mill, change, outcome)
    return @change_to(outcome, change.stream())
  }

  // That leaves a plan, or nothing to accept.
  first = @mill.turned_in(outcome).first() else return @cancel()
  @change_to(outcome, first)
}

pub fn App.cancel(edit self) {
  match replace(edit @mode, :browsing) {
    :holding(hold) => @point_at(hold.stream)
    :planning(_, home) => @lane = home
    :browsing | :advising(_) | :reading(_, _) | :leaving => {}
  }
}

// Puts each stream that it can in its lane on the last sheet, as one change.
pub fn App.go_back(edit self) {
  claim if @printing.sheet_file is :holds(last) {
    follows(old @mill, last.value.settings, @locks, @mill)
  } else {
    @mill == old @mill
  }

  // It changes no figure, and leaves `undo` one step, which no lock is in the way of.
  claim has_same_figures(@mill, old @mill) and keeps_locks(@mill, @locks, old @mill)
  claim @history.earlier == old @history.earlier + if @mill == old @mill { [] } else { [old @mill] }

  // The miller is told of each stream that isn't where the crew's sheet has it.
  claim if @printing.sheet_file is :holds(last) {
    @notice is some(:went_back(count, not_put_back))
      and count == (old @mill).turned_in(@mill).size
      and every at, stream in @mill.streams {
        not_put_back.has(at)
          == not names_lane(last.value.settings, @mill.products, stream.name, stream.lane)
      }
  }

  found = match @printing.sheet_file {
    :holds(whole) => whole
    :missing => return @tell(:no_sheet)
    :unreadable | :not_a_sheet => return @tell(:no_whole_sheet)
    :doubled(_) => return @tell(:doubled_sheet)
  }

  outcome = by_name.set_to(@mill, found.value.settings, @locks)
  turned = @mill.turned_in(outcome)
  @tell(:went_back(turned.size, by_name.not_set_to(outcome, found.value.settings)))
  if turned.first() is some(first) { @change_to(outcome, first) }
}

pub fn App.undo(edit self) {
  // It gives back the arrangement before the latest change that hasn't been undone, unless
  // that would turn a locked spout.
  claim if (old @history.earlier).last() is some(before)
      and keeps_locks(old @mill, old @locks, before) {
    @history.earlier + [@mill] == old @history.earlier
  } else {
    @mill == old @mill and @history.earlier == old @history.earlier
  }

  in_the_way = @history.locked_in_undo(@mill, @locks)
  if not in_the_way.is_empty() { return @tell(:locks_stop_undo(in_the_way)) }

  var mill = copy @mill, history = copy @history
  stream = history.undo(edit mill) else return @tell(:nothing_to_undo)
  @settle_on(mill, history, stream)
}

// Goes to another arrangement as one change for `undo`. `stream` is one of those that it turns.
fn App.change_to(edit self, take outcome: Mill, stream: Size) {
  proved require has_same_figures(outcome, @mill) and keeps_locks(@mill, @locks, outcome)
  claim @mill == old outcome and @history.earlier == old @history.earlier + [old @mill]

  @history.remember(@mill, stream)
  @settle_on(outcome, @history, stream)
}

// Every change and every undo ends here, with new suggestions and the cursor on `stream`.
fn App.settle_on(edit self, take mill: Mill, take history: History, stream: Size) {
  proved require has_same_figures(mill, @mill) and keeps_locks(@mill, @locks, mill)
  proved require history.ends_at(mill)

  @mill = mill
  @history = history
  @mode = :browsing
  @suggestions = Frozen.of(advice.suggestions(@mill, @locks))
  @point_at(stream)
}

fn App.point_at(edit self, stream: Size) {
  proved require @mode is :browsing

  @lane = @mill.streams[stream].lane
  @row = @mill.streams_in(@lane).find(stream) else panic("a stream is in its own lane")
}

pub fn App.is_saved(self) -> Bool {
  claim result == (@mill == @saved and not @has_save_failed)

  @mill.lanes() == @saved.lanes() and not @has_save_failed
}

pub fn App.mark_saved(edit self) {
  claim @is_saved()

  @saved = @mill
  @has_save_failed = false
}

// A save can fail after its lanes are in the table, where they may not last through a power cut.
pub fn App.mark_save_failed(edit self, is_in_table: Bool) {
  claim not @is_saved()

  if is_in_table { @saved = @mill }
  @has_save_failed = true
}

pub fn App.has_old_sheet(self) -> Bool { @printing.has_old_sheet(@mill) }

// Returns whether the miller can leave without printing.
pub fn App.is_printed(self) -> Bool {
  // Any spouts.txt that's left behind is the sheet of this arrangement, with these figures.
  claim if result and @printing.sheet_file is not :missing {
    @printing.sheet_file is :holds(found) and found.value.body == Sheet.of(@mill).body
  }

  @printing.is_done(@mill)
}

pub fn App.note_sheet(edit self, take found: SheetFile) { @printing.note_sheet(found) }

pub fn App.mark_printed(edit self) {
  claim @printing.earlier.sheets.last() is some(last) and last.value == settings_of(@mill)

  @printing.note_print(@mill)
}

pub fn App.mark_print_refused(edit self) { @printing.note_refusal() }

// `found` is what the print left in spouts.txt.
pub fn App.mark_print_failed(edit self, take found: SheetFile) {
  claim not @is_printed()

  @printing.note_failure(@mill, found)
}

pub fn App.read(edit self, title: Str, page: Str) { @mode = :reading(title, page) }

pub fn App.ask_to_leave(edit self) { @mode = :leaving }

// Starts again from newer tables. Each unsaved move is made again by name, where it still can be,
// and each lock stays with its stream's name, even while the tables don't have it.
pub fn App.reload(edit self, take fresh: Mill, take sheet_file: SheetFile) {
  // Undoing all of those moves gives what the tables have.
  claim (@history.earlier.first() else @mill) == old fresh and @saved == old fresh
  claim identical(@printing.sheet_file, old sheet_file)

  // No spout that the miller had ends up in another lane without being reported.
  claim @notice is some(:reloaded(told, _)) and every at, stream in @mill.streams {
    if is_turned_since(settings_of(old @mill), @mill.products, stream) {
      told.turned.has(at) or name_keys(told.lost_moves).has(name_key(stream.name))
    }
  }

  // Nor is a lane passed over that the table has gained since it was loaded or saved.
  claim @notice is some(:reloaded(told, _)) and every at, stream in @saved.streams {
    if is_turned_since(settings_of(old @saved), @saved.products, stream) {
      @mill.streams[at].lane == stream.lane or told.overridden.has(at)
    }
  }

  // Nor does a locked stream go.
  claim @notice is some(:reloaded(told, _)) and every at, stream in (old @mill).streams {
    if (old @locks).has(at) {
      settings_of(@saved).has(name_key(stream.name)) or told.gone_locked.has(stream.name)
    }
  }

  replay = reload.replay_moves(@mill, @saved, fresh)
  locked = reload.locked_names(@mill, @locks)
  (locks, absent_locks) = reload.carry_locks(locked, @absent_locks, fresh)
  report = Report.of(@mill, @saved, fresh, replay, locked)
  @printing.note_reload(@saved, fresh, sheet_file)

  self = App {
    suggestions: Frozen.of(advice.suggestions(replay.mill, locks)),
    mill: replay.mill,
    saved: fresh,
    printing: @printing,
    locks,
    absent_locks,
    history: replay.history,
  }

  @tell(:reloaded(report, @has_old_sheet()))
}
