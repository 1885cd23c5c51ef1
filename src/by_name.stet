// Matches a mill's streams and lanes to those of another table or a sheet, by name and in any case.
import unicode { name_key }
import ./mill { Lane, Locks, Mill, Stream, has_same_figures }
import ./product { Product }

// The name of each stream's product, by the key of the stream's name. Unlike positions, these still
// mean the same after the tables are edited.
pub type Settings = Map<Text, Text>

pub fn settings_of(mill: Mill) -> Settings {
  Map.of(mill.streams, stream => (name_key(stream.name), mill.products[stream.lane].name))
}

// Each stream's position, by the key of its name.
pub fn positions(mill: Mill) -> Map<Text, Size> {
  var found = Map<Text, Size>()
  for at, stream in mill.streams { found[name_key(stream.name)] = at }

  found
}

pub fn name_keys(names: [Text]) -> Set<Text> { Set.of(names.map(name => name_key(name))) }

// `settings` gives this stream the name of this lane, in any case.
pub spec fn names_lane(settings: Settings, products: [Product], stream: Str, lane: Int) -> Bool {
  settings.get(name_key(stream)) is some(grade)
    and products.get(lane) is some(product)
    and name_key(grade) == name_key(product.name)
}

// Returns whether `settings` has this stream in this lane, going by their names in any case.
fn is_setting(mill: Mill, settings: Settings, stream: Size, lane: Lane) -> Bool {
  claim result == names_lane(settings, mill.products, mill.streams[stream].name, lane)

  settings.get(name_key(mill.streams[stream].name)) is some(grade)
    and name_key(grade) == name_key(mill.products[lane].name)
}

// The lane that `settings` gives this stream, if its spout reaches one of that name.
pub fn lane_for(mill: Mill, settings: Settings, stream: Size) -> Lane? {
  mill.streams[stream].reach.first_where(lane => is_setting(mill, settings, stream, lane))
}

// A stream ends up in its lane in `settings` whenever it's free to, and otherwise stays where it
// is.
spec fn may_end_in(mill: Mill, settings: Settings, locks: Locks, at: Int, end: Int) -> Bool {
  stream = mill.streams[at]
  if not locks.has(at)
      and any lane in stream.reach { names_lane(settings, mill.products, stream.name, lane) } {
    names_lane(settings, mill.products, stream.name, end)
  } else {
    end == stream.lane
  }
}

pub spec fn follows(before: Mill, settings: Settings, locks: Locks, after: Mill) -> Bool {
  has_same_figures(after, before)
    and every at, stream in after.streams { may_end_in(before, settings, locks, at, stream.lane) }
}

// The mill with each spout turned to its lane in `settings`, unless it's locked or has no such lane
// in its reach.
pub fn set_to(mill: Mill, settings: Settings, locks: Locks) -> Mill {
  claim follows(mill, settings, locks, result)

  var changed = copy mill
  for at, stream in mill.streams {
    invariant has_same_figures(changed, mill)
    invariant every done in 0..at {
      may_end_in(mill, settings, locks, done, changed.streams[done].lane)
    }

    invariant every later in at..mill.streams.size { changed.streams[later] == mill.streams[later] }

    if locks.has(at) { continue }
    to = lane_for(mill, settings, at) else continue

    // allow(slow-guard): it only looks through one spout's reach.
    if to != stream.lane { changed.apply(:move(at, to)) }
  }

  changed
}

// The streams that `settings` has in another lane, or doesn't have, in the table's order.
pub fn not_set_to(mill: Mill, settings: Settings) -> List<Size> {
  claim every at, stream in mill.streams {
    result.has(at) == not names_lane(settings, mill.products, stream.name, stream.lane)
  }

  var found = List<Size>()
  for at, stream in mill.streams {
    invariant every other in found { other < at }

    if not is_setting(mill, settings, at, stream.lane) { found.push(at) }
  }

  found
}

// `settings` gives this stream another lane than it has.
pub spec fn is_turned_since(settings: Settings, products: [Product], stream: Stream) -> Bool {
  settings.has(name_key(stream.name))
    and not names_lane(settings, products, stream.name, stream.lane)
}

// The streams that `settings` has in another lane, in the table's order.
pub fn turned_since(mill: Mill, settings: Settings) -> List<Size> {
  claim every at, stream in mill.streams {
    result.has(at) == is_turned_since(settings, mill.products, stream)
  }

  not_set_to(mill, settings).filter(at => settings.has(name_key(mill.streams[at].name)))
}
