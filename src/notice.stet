// What the screen says in answer to a key. Every notice is a case here, and has all its words here.
import ./mill { Locks, Mill }
import ./reload { Report }
import ./wording { lane_of }

pub type Notice =
  // At the start
  | old_sheet
  // Moving, locking and undoing
  | no_stream_to_pick_up
  | no_stream_to_lock
  | no_other_lane(stream: Size)
  | nothing_to_suggest
  | nothing_to_undo
  | lock_stops_pick_up(stream: Size)
  | locks_stop_swap(streams: List<Size>)
  | locks_stop_undo(streams: List<Size>)
  // Going back. The streams in `not_put_back` still aren't as the sheet has them.
  | went_back(turned: Size, not_put_back: List<Size>)
  | no_sheet
  | no_whole_sheet
  | doubled_sheet
  // Saving, printing and reloading
  | saved
  | reloaded(Report, has_old_sheet: Bool)
  | not_saved(reason: Text)
  | not_printed(reason: Text)
  | not_reloaded(reason: Text)

// `mill` has the lanes as the table does. After g or a reload, it names as many streams as fit.
pub fn Notice.message(self, mill: Mill, locks: Locks, fits: fn(Str) -> Bool) -> Text {
  match self {
    :old_sheet => old_sheet
    :no_stream_to_pick_up => "This lane has no stream to pick up."
    :no_stream_to_lock => "This lane has no stream to lock."
    :no_other_lane(stream) => "The spout of {mill.streams[stream].name} reaches no other lane."
    :nothing_to_suggest => nothing_to_suggest(locks)
    :nothing_to_undo => "There's nothing to undo."
    :lock_stops_pick_up(stream) => "Can't pick it up: {are_locked(mill, [stream])}"
    :locks_stop_swap(streams) => "Can't swap: {are_locked(mill, streams)}"
    :locks_stop_undo(streams) => "Can't undo: {are_locked(mill, streams)}"
    :went_back(turned, not_put_back) => went_back(mill, turned, not_put_back, fits)
    :no_sheet => "There's no sheet to go back to."
    :no_whole_sheet => "Can't go back: spouts.txt can't be read as a whole sheet."
    :doubled_sheet =>
      "Can't tell which setting is meant: spouts.txt has more than one sheet, or a spout twice."
    :saved => "Saved the lanes in streams.csv."
    :reloaded(report, has_old_sheet) => {
      opening = "Reloaded the tables." + if has_old_sheet { " {old_sheet}" } else { "" }
      fitted(opening, listings_of(report, mill, locks), fits)
    }
    :not_saved(reason) => "Not saved: {reason}"
    :not_printed(reason) => "Not printed: {reason}"
    :not_reloaded(reason) => "Not reloaded: {reason}"
  }
}

// The screen also says these two unasked: one before leaving, and one for want of a suggestion.
pub const old_sheet = "The sheet in spouts.txt is out of date."

pub fn nothing_to_suggest(locks: Locks) -> Text {
  "No single move or swap raises the day's value without harming a grade"
    + if locks.is_empty() { "." } else { " or turning a locked spout." }
}

fn names_of(mill: Mill, streams: [Size]) -> List<Text> { streams.map(at => mill.streams[at].name) }

fn are_locked(mill: Mill, streams: [Size]) -> Text {
  "{names_of(mill, streams).join(", ")} {if streams.size == 1 { "is" } else { "are" }} locked."
}

fn went_back(mill: Mill, turned: Size, not_put_back: [Size], fits: fn(Str) -> Bool) -> Text {
  done = "Turned {turned.with_noun("spout", "spouts")}."
  if not not_put_back.is_empty() {
    names = names_of(mill, not_put_back)
    return fitted(done, [Listing { start: "Couldn't put back {names.size}", names }], fits)
  }

  if turned > 0 { return "{done} Every stream is now as on the sheet." }
  "Every stream is already as on the sheet."
}

fn listings_of(report: Report, mill: Mill, locks: Locks) -> List<Listing> {
  Report { turned, gone_locked, overridden, lost_moves } = report
  locked = turned.count(at => locks.has(at))
  gone = gone_locked.size.with_noun("stream that was locked is", "streams that were locked are")
  all = [
    Listing {
      start: "The table turned {turned.size.with_noun("spout", "spouts")}",
      names: turned.map(at => mill.streams[at].name + if locks.has(at) { " (locked)" } else { "" }),
      tally: if locked > 0 { " ({locked} locked in all)" } else { "" },
    },
    Listing { start: "{gone} gone", names: gone_locked },
    Listing {
      start: "Your lane was kept for {overridden.size.with_noun("stream", "streams")}",
      names: overridden.map(at => "{mill.streams[at].name} (the table has {lane_of(mill, at)})"),
    },
    Listing {
      start: "These can't go where you had put them",
      names: lost_moves,
      tally: " ({lost_moves.size} in all)",
    },
  ]

  all.filter(listing => not listing.names.is_empty())
}

// A sentence that ends in names. `tally` follows them if any are left out.
data Listing { start: Text, names: List<Text>, tally: Text = "" }

// The sentence with the first `count` of its names.
fn Listing.sentence(self, count: Size) -> Text {
  if count == 0 { return "{@start}{@tally}." }
  rest: Text = if count < @names.size { " and {@names.size - count} more{@tally}" } else { "" }
  "{@start}: {@names[..count].join(", ")}{rest}."
}

fn written(opening: Str, listings: [Listing], counts: [Size]) -> Text {
  var text = Text(opening)
  for at, listing in listings { text.add(" {listing.sentence(counts[at])}") }
  text
}

// The opening and every listing's sentence, with as many names as fit.
fn fitted(opening: Str, listings: [Listing], fits: fn(Str) -> Bool) -> Text {
  // The listings grow together, so that a long one can't crowd out the others.
  sizes = listings.map(listing => Size(listing.names.size))
  most = List.filled_by(sizes.max() else 0, at => Size(at + 1)).partition_point(count => {
    fits(written(opening, listings, sizes.map(size => min(size, count))))
  })

  // Then they take turns at the room that's left. A listing's last names may take less of it than
  // saying how many more there are.
  var counts: List<Size> = sizes.map(size => min(size, most))
  loop {
    before = copy counts
    for at, size in sizes {
      if counts[at] == size { continue }
      for count in [counts[at] + 1, size] {
        counts[at] = count
        if fits(written(opening, listings, counts)) { break }
        counts[at] = before[at]
      }
    }

    if counts == before { return written(opening, listings, counts) }
  }
}
