// The state of the interface, and what the miller can do to it. Nothing here knows about the
// screen.
import ./mill { Lane, Mill }

pub type App {
  pub readonly mill: Mill,
  // The cursor's lane, and its row among that lane's streams.
  pub readonly lane: Lane = 0,
  row: Size = 0,
}

pub fn App.new(take mill: Mill) -> App { App { mill } }

// The stream under the cursor, or none if its lane is empty. In a lane with too few streams it's
// the last, and the row is remembered for the next lane.
pub fn App.selected(self) -> Size? {
  streams = @mill.streams_in(@lane)
  streams.get(@row) else streams.last()
}

// `step` is -1 for left or 1 for right.
pub fn App.step_across(edit self, step: Int) {
  if 0 <= @lane + step < @mill.products.size { @lane += step }
}

// `step` is -1 for up or 1 for down.
pub fn App.step_down(edit self, step: Int) {
  streams = @mill.streams_in(@lane)
  row = min(@row, streams.size - 1) + step
  if 0 <= row < streams.size { @row = row }
}
