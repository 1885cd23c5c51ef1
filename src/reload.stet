// Carries the miller's work over to newer tables, by name. `mine` is the arrangement that the
// miller had, `saved` is the tables as they were last loaded or saved, and `fresh` is the tables
// now.
import unicode { name_key }
import ./by_name { name_keys, settings_of }
import ./history { History }
import ./mill { Locks, Mill }

// The fresh mill with the unsaved moves made again, and the streams whose moves couldn't be.
pub data Replay { mill: Mill, history: History, lost: List<Text> }

pub fn replay_moves(mine: Mill, saved: Mill, fresh: Mill) -> Replay {
  // Undoing them all gives what the tables have.
  claim result.history.ends_at(result.mill)
  claim (result.history.earlier.first() else result.mill) == fresh

  (wanted, positions) = (settings_of(mine), by_name.positions(fresh))
  var mill = copy fresh, history = History.new(), lost = List<Text>()
  for at, stream in mine.streams {
    invariant history.ends_at(mill) and (history.earlier.first() else mill) == fresh

    if stream.lane == saved.streams[at].lane { continue }
    if positions.get(name_key(stream.name)) is some(spout)
        and by_name.lane_for(mill, wanted, spout) is some(to) {
      if mill.streams[spout].lane != to { history.make(edit mill, :move(spout, to)) }
    } else {
      lost.push(stream.name)
    }
  }

  Replay { mill, history, lost }
}

// Returns the fresh mill's locks, and the keys of the locked names that it doesn't have. `absent`
// has those that the last reload returned.
pub fn carry_locks(locked: [Text], absent: Set<Text>, fresh: Mill) -> (Locks, Set<Text>) {
  positions = by_name.positions(fresh)
  var locks: Locks = Set(), still_absent = Set<Text>()
  for key in absent.union(name_keys(locked)) {
    if positions.get(key) is some(at) { locks.add(at) } else { still_absent.add(key) }
  }

  (locks, still_absent)
}

// They're in the table's order.
pub fn locked_names(mill: Mill, locks: Locks) -> List<Text> {
  claim every at, stream in mill.streams {
    if locks.has(at) { result.has(stream.name) }
  }

  locks.keys().sorted().map(at => mill.streams[at].name)
}

// The streams that the miller has to be told of, each list in its table's order.
pub data Report {
  // The reload set these to other lanes than the miller had, apart from those in `lost_moves`.
  turned: List<Size>,
  // It removed these locked streams.
  gone_locked: List<Text>,
  // It kept these streams' unsaved moves over newer lanes in the table.
  overridden: List<Size>,
  // It couldn't keep these streams' unsaved moves. They go by name, since they may be gone.
  lost_moves: List<Text>,
}

pub fn Report.of(mine: Mill, saved: Mill, fresh: Mill, replay: Replay, locked: [Text]) -> Report {
  after = replay.mill
  (in_table, lost_keys) = (settings_of(fresh), name_keys(replay.lost))
  Report {
    turned: by_name.turned_since(after, settings_of(mine))
      .filter(at => not lost_keys.has(name_key(after.streams[at].name))),
    gone_locked: locked.filter(name => not in_table.has(name_key(name))),
    overridden: by_name.turned_since(fresh, settings_of(saved))
      .filter(at => fresh.streams[at].lane != after.streams[at].lane),
    lost_moves: replay.lost,
  }
}
