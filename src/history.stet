// The miller's changes, kept so that they can be undone.
import ./mill { Change, Mill, turns_into }

// Both lists have the latest last.
pub type History {
  // The changes that undo the miller's.
  undoing: List<Change>,
  // The arrangement before each of the miller's changes. Only proofs have it, so it costs nothing.
  pub readonly earlier: ProofOnly<List<Mill>>,
}

// Undoing each change in turn takes this mill back through the earlier arrangements.
pub spec fn History.ends_at(self, mill: Mill) -> Bool {
  @undoing.size == @earlier.size and every at, change in @undoing {
    later = @earlier.get(at + 1) else mill
    later.allows(change) and turns_into(later, change, @earlier[at])
  }
}

pub fn History.new() -> History { History { undoing: [], earlier: proof_only([]) } }

pub fn History.make(edit self, edit mill: Mill, change: Change) {
  proved require @ends_at(mill) and mill.allows(change)
  claim mill == (old mill).after(change) and mill != old mill
  claim @earlier == old @earlier + [old mill] and @ends_at(mill)

  @earlier = proof_only(@earlier + [mill])
  @undoing.push(mill.inverse(change))

  // allow(slow-guard): it only looks through two spouts' reach.
  mill.apply(change)
}

// Returns the change that it made to the mill, or none if there's nothing to undo.
pub fn History.undo(edit self, edit mill: Mill) -> Change? {
  proved require @ends_at(mill)
  claim (result is none) == (old @earlier).is_empty() and @ends_at(mill)
  claim if result is none {
    mill == old mill and @earlier.is_empty()
  } else {
    @earlier + [mill] == old @earlier
  }

  change = try @undoing.pop()
  @earlier = proof_only(@earlier[..@undoing.size])

  // allow(slow-guard): it only looks through two spouts' reach.
  mill.apply(change)
  change
}
