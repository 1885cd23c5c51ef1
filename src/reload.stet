// What a reload did to the miller's lanes and locks.

// The streams that the miller has to be told of, each list in its table's order.
pub data Report {
  // The reload set these to other lanes than the miller had, apart from those in `lost_moves`.
  turned: List<Size>,
  // It removed these locked streams.
  gone_locked: List<Text>,
  // It kept these streams' unsaved moves over newer lanes in the table.
  overridden: List<Size>,
  // It couldn't keep these streams' unsaved moves. They go by name, since they may be gone.
  lost_moves: List<Text>,
}
