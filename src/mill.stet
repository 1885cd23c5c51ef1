// A mill's streams and products, and which lane each spout is set to.
import ./product { Blend, Product, Status }
import ./units { Flow, Hours, Percent, Price }

// A product's position in `Mill.products`.
pub type Lane = Size

pub data Stream {
  name: Text,
  flow: Flow,
  protein: Percent,
  ash: Percent,
  reach: List<Lane>,
  lane: Lane,
}

pub fn Stream.blend(self) -> Blend { Blend.of(@flow, @protein, @ash) }

// Streams are named by their position in `Mill.streams`.
pub type Change = move(stream: Size, to: Lane) | swap(first: Size, second: Size)

// `blends` has the running totals of each lane. The last product is animal feed.
pub type Mill {
  pub readonly products: List<Product>,
  pub readonly streams: List<Stream>,
  pub readonly blends: List<Blend>,
  pub readonly hours: Hours,
}
  claim @products.size > 0 and @blends.size == @products.size

  // Each stream is in a lane that exists, and that its spout can reach.
  claim every stream in @streams {
    stream.lane < @products.size and stream.reach.has(stream.lane)
  }

  // Each lane holds the streams that are sent to it, weighted by flow, and nothing else.
  claim every lane, blend in @blends { is_blend_of(blend, @streams, lane) }

  // No flour is lost or counted twice.
  claim @blends.sum(blend => blend.flow) == @streams.sum(stream => stream.flow.units)

pub spec fn is_blend_of(blend: Blend, streams: [Stream], lane: Int) -> Bool {
  blend.flow == streams.sum(s => if s.lane == lane { s.flow.units } else { 0 })
    and blend.protein
      == streams.sum(s => if s.lane == lane { s.flow.units * s.protein.units } else { 0 })
    and blend.ash == streams.sum(s => if s.lane == lane { s.flow.units * s.ash.units } else { 0 })
}

// A mill with no streams yet.
pub fn Mill.new(
  take grades: List<Product>,
  feed_name: Str,
  feed_price: Price,
  hours: Hours,
) -> Mill {
  grades.push(Product { name: feed_name, price: feed_price })
  Mill { blends: List.filled(grades.size, Blend {}), products: grades, streams: [], hours }
}

pub fn Mill.add_stream(edit self, take stream: Stream) {
  require stream.lane < @products.size and stream.reach.has(stream.lane)
  claim @streams == old @streams + [old stream]

  @blends[stream.lane] = @blends[stream.lane].plus(stream.blend())
  @streams.push(stream)
}

pub fn Mill.feed(self) -> Lane { @products.size - 1 }

pub fn Mill.status(self, lane: Lane) -> Status { @products[lane].status(@blends[lane], @hours) }

// What a lane would earn in a day if it held this blend, in centigrams times cents a tonne.
pub fn Mill.value_of(self, lane: Lane, blend: Blend) -> i128 {
  blend.day_weight(@hours) * @products[lane].price_for(blend, @products[@feed()].price).units
}

pub fn Mill.lane_value(self, lane: Lane) -> i128 { @value_of(lane, @blends[lane]) }

pub fn Mill.day_value(self) -> i128 {
  var total: i128 = 0
  for lane in 0..@products.size { total += @lane_value(lane) }
  total
}

// Returns whether this stream's spout can be turned to this lane from another one.
pub fn Mill.can_send(self, stream: Size, to: Lane) -> Bool {
  stream < @streams.size
    and to < @products.size
    and @streams[stream].lane != to
    and @streams[stream].reach.has(to)
}

pub fn Mill.allows(self, change: Change) -> Bool {
  match change {
    :move(stream, to) => @can_send(stream, to)
    :swap(first, second) => first < @streams.size
      and second < @streams.size
      and @can_send(first, @streams[second].lane)
      and @can_send(second, @streams[first].lane)
  }
}

// The lane that a stream is in after a change.
pub spec fn lane_after(streams: [Stream], change: Change, at: Int) -> Int {
  match change {
    :move(stream, to) if at == stream => to
    :swap(first, second) if at == first => streams[second].lane
    :swap(first, second) if at == second => streams[first].lane
    else => streams[at].lane
  }
}

pub fn Mill.apply(edit self, change: Change) {
  require @allows(change)

  // The spouts that the change names are turned, and nothing else is different.
  claim @products == old @products and @hours == old @hours and @streams.size == old @streams.size
  claim every at, stream in @streams {
    stream.lane == lane_after(old @streams, change, at)
      and stream == Stream { ..(old @streams)[at], lane: stream.lane }
  }

  match change {
    :move(stream, to) => @send(stream, to)
    :swap(first, second) => {
      from = @streams[first].lane
      @send(first, @streams[second].lane)
      @send(second, from)
    }
  }
}

fn Mill.send(edit self, stream: Size, to: Lane) {
  proved require @can_send(stream, to)

  from = @streams[stream].lane
  flour = @streams[stream].blend()
  @blends[from] = @blends[from].minus(flour)
  @blends[to] = @blends[to].plus(flour)
  @streams[stream].lane = to
}
