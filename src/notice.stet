// The sentences of a notice that name streams, and how they share the room on the screen.
import ./mill { Locks, Mill }
import ./wording { lane_of }

// The streams that the miller has to be told of, each list in its table's order.
pub data Named {
  // After going back, these still aren't as the sheet has them.
  not_put_back: List<Size> = [],
  // A reload set these to other lanes than the miller had, apart from those in `lost_moves`.
  turned: List<Size> = [],
  // It removed these locked streams.
  gone_locked: List<Text> = [],
  // It kept these streams' unsaved moves over newer lanes in the table.
  overridden: List<Size> = [],
  // It couldn't keep these streams' unsaved moves. They go by name, since they may be gone.
  lost_moves: List<Text> = [],
}

// A sentence that ends in names. `tally` follows them if any are left out.
pub data Listing { start: Text, names: List<Text>, tally: Text = "" }

// `mill` has the lanes as the table does.
pub fn Named.listings(self, mill: Mill, locks: Locks) -> List<Listing> {
  locked = @turned.count(at => locks.has(at))
  gone = @gone_locked.size.with_noun("stream that was locked is", "streams that were locked are")
  all = [
    Listing {
      start: "Couldn't put back {@not_put_back.size}",
      names: @not_put_back.map(at => mill.streams[at].name),
    },
    Listing {
      start: "The table turned {@turned.size.with_noun("spout", "spouts")}",
      names: @turned.map(
        at => mill.streams[at].name + if locks.has(at) { " (locked)" } else { "" }
      ),
      tally: if locked > 0 { " ({locked} locked in all)" } else { "" },
    },
    Listing { start: "{gone} gone", names: @gone_locked },
    Listing {
      start: "Your lane was kept for {@overridden.size.with_noun("stream", "streams")}",
      names: @overridden.map(at => "{mill.streams[at].name} (the table has {lane_of(mill, at)})"),
    },
    Listing {
      start: "These can't go where you had put them",
      names: @lost_moves,
      tally: " ({@lost_moves.size} in all)",
    },
  ]

  all.filter(listing => not listing.names.is_empty())
}

// The sentence with the first `count` of its names.
fn Listing.sentence(self, count: Size) -> Text {
  if count == 0 { return "{@start}{@tally}." }
  rest: Text = if count < @names.size { " and {@names.size - count} more{@tally}" } else { "" }
  "{@start}: {@names[..count].join(", ")}{rest}."
}

fn written(opening: Str, listings: [Listing], counts: [Size]) -> Text {
  var text = Text(opening)
  for at, listing in listings { text.add(" {listing.sentence(counts[at])}") }
  text
}

// The opening and every listing's sentence, with as many names as fit.
pub fn fitted(opening: Str, listings: [Listing], fits: fn(Str) -> Bool) -> Text {
  // The listings grow together, so that a long one can't crowd out the others.
  sizes = listings.map(listing => Size(listing.names.size))
  most = List.filled_by(sizes.max() else 0, at => Size(at + 1)).partition_point(count => {
    fits(written(opening, listings, sizes.map(size => min(size, count))))
  })

  // Then they take turns at the room that's left. A listing's last names may take less of it than
  // saying how many more there are.
  var counts: List<Size> = sizes.map(size => min(size, most))
  loop {
    before = copy counts
    for at, size in sizes {
      if counts[at] == size { continue }
      for count in [counts[at] + 1, size] {
        counts[at] = count
        if fits(written(opening, listings, counts)) { break }
        counts[at] = before[at]
      }
    }

    if counts == before { return written(opening, listings, counts) }
  }
}
