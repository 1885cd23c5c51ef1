// The miller's changes, kept so that they can be undone.
import ./mill { Change, Lane, Locks, Mill, has_lanes, has_same_figures, keeps_locks }

// Each stream's lane before a change, and the stream that the cursor goes to once it's undone.
data Step { lanes: List<Lane>, stream: Size }

// Both lists have the latest last.
pub type History {
  // They're frozen because the interface's state is copied at every key.
  steps: List<Frozen<Step>>,
  // The arrangement before each of the miller's changes. Only proofs have it, so it costs nothing.
  pub readonly earlier: ProofOnly<List<Mill>>,
}

// Undoing each step in turn takes this mill back through the earlier arrangements.
pub spec fn History.ends_at(self, mill: Mill) -> Bool {
  @steps.size == @earlier.size and every at, step in @steps {
    has_same_figures(@earlier[at], mill) and has_lanes(@earlier[at], step.value.lanes)
  }
}

pub fn History.new() -> History { History { steps: [], earlier: proof_only([]) } }

pub fn History.make(edit self, edit mill: Mill, change: Change) {
  proved require @ends_at(mill) and mill.allows(change)
  claim mill == (old mill).after(change) and mill != old mill
  claim @earlier == old @earlier + [old mill] and @ends_at(mill)

  @remember(mill, change.stream())

  // allow(slow-guard): it only looks through two spouts' reach.
  mill.apply(change)
}

// Keeps this arrangement, which is about to change, for `undo` to go back to.
pub fn History.remember(edit self, mill: Mill, stream: Size) {
  proved require @ends_at(mill)
  claim @earlier == old @earlier + [mill] and @ends_at(mill)

  @earlier = proof_only(@earlier + [mill])
  @steps.push(Frozen.of(Step { lanes: mill.lanes(), stream }))
}

// The locked streams that `undo` would turn.
pub fn History.locked_in_undo(self, mill: Mill, locks: Locks) -> List<Size> {
  proved require @ends_at(mill)
  claim result.is_empty() == if @earlier.last() is some(before) { keeps_locks(mill, locks, before) }

  step = @steps.last() else return []
  var found = List<Size>()
  for at, stream in mill.streams {
    if locks.has(at) and stream.lane != step.value.lanes[at] { found.push(at) }
  }

  found
}

// Returns a stream that it turned, or none if there's nothing to undo.
pub fn History.undo(edit self, edit mill: Mill) -> Size? {
  proved require @ends_at(mill)
  claim (result is none) == (old @earlier).is_empty() and @ends_at(mill)
  claim if result is none {
    mill == old mill and @earlier.is_empty()
  } else {
    @earlier + [mill] == old @earlier
  }

  step = try @steps.pop()
  @earlier = proof_only(@earlier[..@steps.size])
  mill.arrange(step.value.lanes)
  step.value.stream
}
