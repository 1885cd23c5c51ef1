import ./examples { Sketch, brown, feed, mill_with, rearranged, small_mill, stream, white, worth }

test "the day's value adds up the lanes" {
  mill = small_mill()
  expect [white, brown, feed].map(lane => mill.lane_value(lane)) == [5000, 3200, 1000].map(worth)
  expect mill.day_value() == worth(9200)
  expect mill_with([]).day_value() == 0
}

test "a move takes a stream's flour with it" {
  var mill = small_mill()
  mill.apply(:move(1, white))
  expect mill.blends.map(blend => blend.flow) == [1_300_000, 500_000, 500_000]
  expect mill.day_value() == worth(9500)

  mill.apply(:move(1, brown))
  expect mill == small_mill()
}

test "a swap exchanges two streams' lanes, and spoiled flour is valued as feed" {
  var mill = small_mill()
  mill.apply(:swap(0, 2))
  expect mill.streams.map(each_stream => each_stream.lane) == [brown, brown, white, feed]
  expect mill.status(white) == :outside_limits and mill.status(brown) == :outside_limits
  expect mill.day_value() == worth(23 * 200)
}

test "a spout turns only to another lane that it can reach" {
  mill = small_mill()
  expect mill.allows(:move(0, brown)) and mill.allows(:swap(0, 1))
  expect not mill.allows(:move(0, each(white, feed, 3)))
  expect not mill.allows(:move(4, white))
}

test "a swap needs both spouts to reach" {
  mill = small_mill()
  expect not mill.allows(:swap(1, each(1, 2, 3, 4))) and not mill.allows(:swap(3, 1))
}

test "setting every spout at once gives the mill that turning them one by one does" (
  sketch: Sketch,
  picks: [u8; 6],
) {
  turned = rearranged(sketch.mill(), picks)
  var mill = sketch.mill()
  mill.arrange(turned.lanes())
  expect mill == turned
}
