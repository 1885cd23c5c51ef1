// A mill's streams and products, and which lane each spout is set to.
import ./product { Blend, Product, Status }
import ./units { Flow, Hours, Percent, Price }

// A product's position in `Mill.products`.
pub type Lane = Size

pub data Stream {
  name: Text,
  flow: Flow,
  protein: Percent,
  ash: Percent,
  reach: List<Lane>,
  lane: Lane,
}

pub fn Stream.blend(self) -> Blend { Blend.of(@flow, @protein, @ash) }

// Streams are named by their position in `Mill.streams`.
pub type Change = move(stream: Size, to: Lane) | swap(first: Size, second: Size)

// The stream that's moved, or the first of the two that are swapped.
pub fn Change.stream(self) -> Size {
  match self {
    :move(stream, _) | :swap(stream, _) => stream
  }
}

// The streams whose spouts mustn't be turned.
pub type Locks = Set<Size>

pub fn Change.turns_any(self, locks: Locks) -> Bool {
  match self {
    :move(stream, _) => locks.has(stream)
    :swap(first, second) => locks.has(first) or locks.has(second)
  }
}

// `blends` has the running totals of each lane.
pub type Mill {
  pub readonly products: List<Product>,
  pub readonly streams: List<Stream>,
  pub readonly blends: List<Blend>,
  pub readonly hours: Hours,
}
  claim @products.size > 0 and @blends.size == @products.size

  // The last product is animal feed.
  claim takes_anything(@products[@products.size - 1])

  // Each stream is in a lane that exists, and that its spout can reach.
  claim every stream in @streams {
    stream.lane < @products.size and stream.reach.has(stream.lane)
  }

  // Each lane holds the streams that are sent to it, weighted by flow, and nothing else.
  claim every lane, blend in @blends { is_blend_of(blend, @streams, lane) }

  // No flour is lost or counted twice.
  claim @blends.sum(blend => blend.flow) == @streams.sum(stream => stream.flow.units)

  // Feed keeps its place and its price, and each grade its limits and its order.
  claim every method { @products == old @products and @hours == old @hours }

spec fn takes_anything(product: Product) -> Bool {
  product.protein.low == 0
    and product.protein.high == 100
    and product.ash.low == 0
    and product.ash.high == 100
    and product.order == 0
}

pub spec fn is_blend_of(blend: Blend, streams: [Stream], lane: Int) -> Bool {
  blend.flow == streams.sum(s => if s.lane == lane { s.flow.units } else { 0 })
    and blend.protein
      == streams.sum(s => if s.lane == lane { s.flow.units * s.protein.units } else { 0 })
    and blend.ash == streams.sum(s => if s.lane == lane { s.flow.units * s.ash.units } else { 0 })
}

// A mill with no streams yet.
pub fn Mill.new(
  take grades: List<Product>,
  feed_name: Str,
  feed_price: Price,
  hours: Hours,
) -> Mill {
  claim result.products == old grades + [Product { name: feed_name, price: feed_price }]
  claim result.streams.is_empty() and result.hours == hours

  grades.push(Product { name: feed_name, price: feed_price })
  Mill { blends: List.filled(grades.size, Blend {}), products: grades, streams: [], hours }
}

pub fn Mill.add_stream(edit self, take stream: Stream) {
  require stream.lane < @products.size and stream.reach.has(stream.lane)
  claim @streams == old @streams + [old stream]

  @blends[stream.lane] = @blends[stream.lane].plus(stream.blend())
  @streams.push(stream)
}

pub fn Mill.feed(self) -> Lane { @products.size - 1 }

// Each stream's lane.
pub fn Mill.lanes(self) -> List<Lane> { @streams.map(stream => stream.lane) }

pub fn Mill.streams_in(self, lane: Lane) -> List<Size> {
  claim every at in result { at < @streams.size and @streams[at].lane == lane }

  var found = List<Size>()
  for at, stream in @streams {
    if stream.lane == lane { found.push(at) }
  }

  found
}

pub fn Mill.status(self, lane: Lane) -> Status {
  claim (result is :outside_limits) == not is_within_limits(@products[lane], @blends[lane])
  claim if result is not :outside_limits {
    (result is :short)
      == (@blends[lane].flow * @hours.units < @products[lane].order.units * 100_000)
  }

  claim if result is :passes | :empty { (result is :empty) == (@blends[lane].flow == 0) }

  @products[lane].status(@blends[lane], @hours)
}

// Whatever is sent to feed, it's never off spec or short.
pub proof fn feed_never_fails(mill: Mill) { claim mill.status(mill.feed()) is :passes | :empty }

pub fn Mill.price_of(self, lane: Lane, blend: Blend) -> Price {
  @products[lane].price_for(blend, @products[@feed()].price)
}

// What a lane would earn in a day if it held this blend, in centigrams times cents a tonne.
pub fn Mill.value_of(self, lane: Lane, blend: Blend) -> i128 {
  claim result == lane_earnings(self, lane, blend)

  blend.day_weight(@hours) * @price_of(lane, blend).units
}

pub fn Mill.lane_value(self, lane: Lane) -> i128 { @value_of(lane, @blends[lane]) }

pub fn Mill.day_value(self) -> i128 {
  claim result == earnings(self)

  var total: i128 = 0
  for lane in 0..@products.size { total += @lane_value(lane) }

  total
}

pub spec fn is_within_limits(product: Product, blend: Blend) -> Bool {
  blend.flow * product.protein.low.units <= blend.protein <= blend.flow * product.protein.high.units
    and blend.flow * product.ash.low.units <= blend.ash <= blend.flow * product.ash.high.units
}

pub spec fn lane_earnings(mill: Mill, lane: Int, blend: Blend) -> Int {
  sold_as = if is_within_limits(mill.products[lane], blend) { lane } else { mill.products.size - 1 }
  blend.flow * mill.hours.units * mill.products[sold_as].price.units
}

pub spec fn earnings(mill: Mill) -> Int {
  range_list(0, mill.products.size).sum(lane => lane_earnings(mill, lane, mill.blends[lane]))
}

// The centigrams of all the orders that a day doesn't fill. A grade outside its limits fills none.
pub fn Mill.unfilled(self) -> i128 {
  claim result == shortfall(self)

  var total: i128 = 0
  for lane in 0..@products.size { total += @lane_unfilled(lane) }

  total
}

fn Mill.lane_unfilled(self, lane: Lane) -> i128 {
  claim result == lane_shortfall(self, lane)

  (grade, blend) = (@products[lane], @blends[lane])
  made = if grade.accepts(blend) { blend.day_weight(@hours) } else { 0 }
  max(grade.ordered_weight() - made, 0)
}

spec fn lane_shortfall(mill: Mill, lane: Int) -> Int {
  ordered = mill.products[lane].order.units * 100_000
  if not is_within_limits(mill.products[lane], mill.blends[lane]) { return ordered }
  ordered - min(mill.blends[lane].flow * mill.hours.units, ordered)
}

pub spec fn shortfall(mill: Mill) -> Int {
  range_list(0, mill.products.size).sum(lane => lane_shortfall(mill, lane))
}

// The streams that another arrangement of this mill has in other lanes, in the table's order.
pub fn Mill.turned_in(self, other: Mill) -> List<Size> {
  claim every at, stream in @streams { result.has(at) == (other.streams[at].lane != stream.lane) }
  claim every at in result { at < @streams.size }
  claim result.size == turn_count(self, other, @streams.size)

  var turned = List<Size>()
  for at, stream in @streams {
    if other.streams[at].lane != stream.lane { turned.push(at) }
  }

  turned
}

// How many of the first `count` streams are in other lanes.
pub spec fn turn_count(before: Mill, after: Mill, count: Int) -> Int {
  range_list(0, count).count(at => after.streams.get(at)?.lane != before.streams.get(at)?.lane)
}

// Returns whether this stream's spout can be turned to this lane from another one.
pub fn Mill.can_send(self, stream: Size, to: Lane) -> Bool {
  stream < @streams.size
    and to < @products.size
    and @streams[stream].lane != to
    and @streams[stream].reach.has(to)
}

pub fn Mill.allows(self, change: Change) -> Bool {
  // Nothing is refused that turns a spout and leaves each one within its reach.
  claim if is_about(self, change) {
    result
      == ((any at, stream in @streams { lane_after(@streams, change, at) != stream.lane })
        and every at, stream in @streams { stream.reach.has(lane_after(@streams, change, at)) })
  }

  match change {
    :move(stream, to) => @can_send(stream, to)
    :swap(first, second) => first < @streams.size
      and second < @streams.size
      and @can_send(first, @streams[second].lane)
      and @can_send(second, @streams[first].lane)
  }
}

// A change touches two lanes. `net` is the flour that one loses and the other gains, which for a
// swap is the difference of two streams.
pub data Transfer { from: Lane, to: Lane, net: Blend }

pub fn Mill.transfer(self, change: Change) -> Transfer {
  match change {
    :move(at, to) => Transfer { from: @streams[at].lane, to, net: @streams[at].blend() }
    :swap(first, second) => Transfer {
      from: @streams[first].lane,
      to: @streams[second].lane,
      net: @streams[first].blend().minus(@streams[second].blend()),
    }
  }
}

// The streams and the lane that a change names are in this mill.
spec fn is_about(mill: Mill, change: Change) -> Bool {
  match change {
    :move(stream, to) => stream < mill.streams.size and to < mill.products.size
    :swap(first, second) => first < mill.streams.size and second < mill.streams.size
  }
}

// The lane that a stream is in after a change.
pub spec fn lane_after(streams: [Stream], change: Change, at: Int) -> Int {
  match change {
    :move(stream, to) if at == stream => to
    :swap(first, second) if at == first => streams[second].lane
    :swap(first, second) if at == second => streams[first].lane
    else => streams[at].lane
  }
}

// `after` has the figures that this change leads to.
pub spec fn leads_to(before: Mill, change: Change, after: Mill) -> Bool {
  Transfer { from, to, net } = before.transfer(change)
  after.products == before.products
    and after.hours == before.hours
    and every lane, blend in after.blends {
      sign = if lane == from { -1 } else if lane == to { 1 } else { 0 }
      blend.flow == before.blends[lane].flow + sign * net.flow
        and blend.protein == before.blends[lane].protein + sign * net.protein
        and blend.ash == before.blends[lane].ash + sign * net.ash
    }
}

// The two mills differ at most in where their spouts are set.
pub spec fn has_same_figures(mill: Mill, other: Mill) -> Bool {
  mill.products == other.products
    and mill.hours == other.hours
    and mill.streams.size == other.streams.size
    and every at, stream in mill.streams {
      stream == Stream { ..other.streams[at], lane: stream.lane }
    }
}

// The spouts that the change names are turned, and nothing else is different.
pub spec fn turns_into(before: Mill, change: Change, after: Mill) -> Bool {
  has_same_figures(after, before)
    and every at, stream in after.streams { stream.lane == lane_after(before.streams, change, at) }
}

pub spec fn keeps_locks(before: Mill, locks: Locks, after: Mill) -> Bool {
  after.streams.size == before.streams.size and every at, stream in after.streams {
    if locks.has(at) { stream.lane == before.streams[at].lane }
  }
}

// The totals follow from the streams, so they keep no trace of how an arrangement was reached.
pub proof fn lanes_decide(mill: Mill, other: Mill) {
  require has_same_figures(mill, other)
  claim (mill == other)
    == every at, stream in mill.streams { stream.lane == other.streams[at].lane }
}

pub fn Mill.apply(edit self, change: Change) {
  require @allows(change)
  claim turns_into(old self, change, self) and leads_to(old self, change, self)

  match change {
    :move(stream, to) => @send(stream, to)
    :swap(first, second) => {
      from = @streams[first].lane
      @send(first, @streams[second].lane)
      @send(second, from)
    }
  }
}

fn Mill.send(edit self, stream: Size, to: Lane) {
  proved require @can_send(stream, to)

  from = @streams[stream].lane
  flour = @streams[stream].blend()
  @blends[from] = @blends[from].minus(flour)
  @blends[to] = @blends[to].plus(flour)
  @streams[stream].lane = to
}

// The mill as it would be after a change.
pub fn Mill.after(self, change: Change) -> Mill {
  require @allows(change)
  claim turns_into(self, change, result) and leads_to(self, change, result)

  var changed = copy self
  changed.apply(change)
  changed
}

pub spec fn has_lanes(mill: Mill, lanes: [Lane]) -> Bool {
  lanes.size == mill.streams.size and every at, stream in mill.streams { stream.lane == lanes[at] }
}

// Sets every spout at once. `lanes` has a lane for each stream, which its spout has to reach.
pub fn Mill.arrange(edit self, lanes: [Lane]) {
  require lanes.size == @streams.size
  claim has_same_figures(self, old self) and has_lanes(self, lanes)

  for stream, lane in lanes {
    // allow(slow-guard): it only looks through one spout's reach.
    if @streams[stream].lane != lane { @apply(:move(stream, lane)) }
  }
}
