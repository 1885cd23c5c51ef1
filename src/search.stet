// Looks for the best arrangement of a mill, by branch and bound. It starts from the accepted
// arrangement, and tries each further turn unless nothing that follows from it could be the best.
import random
import ./advice
import ./mill { Lane, Locks, Mill }
import ./product { Blend, Product }
import ./units { Hours }

// The most spouts that a plan may turn, if there's a limit. The miller gives it as one digit.
pub type Limit = Turns?
pub type Turns = Int where 1 <= it <= highest_limit
const highest_limit = 9

// The search counts its work, in lanes and routes looked at, and never reads a clock. So it stops
// at the same place on any machine. Changing any charge or share of work can change the plans that
// are only "best found".
pub const usual_work = 20_000_000
const work_for_a_part = 50_000

// Judging a move or a swap looks at two lanes, each before it and after it.
const work_for_a_change = 4

// If there are no more arrangements than this, it does all the work that they take.
const always_settled = 1_000_000

// With no more streams than this, it follows the suggestions to their end, whatever work that
// takes.
const always_followed = 60

// Flour in a lane: a day's centigrams, and how far it's inside each of the grade's four limits,
// weighted by flow. Unlike averages, these add up, so each stream's part in them stands alone.
data Load { weight: Int = 0, margins: [i128; 4] = [0; 4] }

fn Load.of(blend: Blend, grade: Product, hours: Hours) -> Load {
  Load {
    weight: Int(blend.day_weight(hours)),
    margins: [
      blend.protein - blend.flow * grade.protein.low.units,
      blend.flow * grade.protein.high.units - blend.protein,
      blend.ash - blend.flow * grade.ash.low.units,
      blend.flow * grade.ash.high.units - blend.ash,
    ],
  }
}

// This and `has_room_for` are where the search spends its time, so they have no loop.
inline fn Load.is_within_limits(self) -> Bool {
  @margins[0] >= 0 and @margins[1] >= 0 and @margins[2] >= 0 and @margins[3] >= 0
}

// Adds another load, with each of its figures put through `part`.
inline fn Load.add(edit self, other: Load, part: fn(i128) -> i128) {
  @weight += Int(part(other.weight))
  for at in 0..4 { @margins[at] += part(other.margins[at]) }
}

// Returns whether a lane whose margins can be at most these could take this stream and pass.
inline fn Load.has_room_for(self, stream: Load) -> Bool {
  @margins[0] + stream.margins[0] >= 0
    and @margins[1] + stream.margins[1] >= 0
    and @margins[2] + stream.margins[2] >= 0
    and @margins[3] + stream.margins[3] >= 0
}

// What a lane is judged by. `protected` is the centigrams of its order that it has to go on filling
// within its limits, or none if it's outside them in the accepted arrangement.
data Goal { price: Int, ordered: Int, protected: Int? }

// The centigrams of its order that a lane leaves unfilled, or none if its grade is harmed.
fn Goal.unfilled(self, weight: Int, is_within_limits: Bool) -> Int? {
  if @protected is some(least) and (weight < least or not is_within_limits) { return none }
  if is_within_limits { max(@ordered - weight, 0) } else { @ordered }
}

// A lane that a spout can be set to, and what its stream adds there.
data Route { lane: Lane, load: Load }

// Its first route is its home, where it is in the accepted arrangement.
data Spout { stream: Size, routes: List<Route> }

fn Spout.home(self) -> read Route { @routes[0] }
fn Spout.others(self) -> [Route] { @routes[1..] }

fn Spout.route_to(self, lane: Lane) -> read Route {
  @routes.first_where(known => known.lane == lane) else panic("a spout stays within its reach")
}

// The spouts that are worth turning. The largest come first, since they rule out the most.
fn free_spouts(mill: Mill, locks: Locks) -> List<Spout> {
  var spouts = List<Spout>()
  for at, stream in mill.streams {
    // Turning a spout with no flow would only add a turn.
    if locks.has(at) or stream.flow == 0 or stream.reach.size == 1 { continue }
    others = stream.reach.filter(lane => lane != stream.lane).map(lane => route(mill, at, lane))
    spouts.push(Spout { stream: at, routes: [route(mill, at, stream.lane)] + others })
  }

  spouts.sorted_by(spout => -spout.home().load.weight)
}

fn are_few(spouts: [Spout]) -> Bool {
  var arrangements = 1
  for spout in spouts {
    arrangements *= spout.routes.size
    if arrangements > always_settled { return false }
  }

  true
}

fn route(mill: Mill, stream: Size, lane: Lane) -> Route {
  Route { lane, load: Load.of(mill.streams[stream].blend(), mill.products[lane], mill.hours) }
}

// What some spouts that are at home could do: how far each lane's figures could rise, if every
// spout were set to suit that figure alone.
data Leeway { rises: List<Load>, route_count: Int }

// The leeway of each spout together with those after it.
fn leeways_of(spouts: [Spout], lane_count: Size) -> List<Leeway> {
  var total = Leeway { rises: List.filled(lane_count, Load {}), route_count: 0 }
  var leeways = List<Leeway>()
  for spout in reverse spouts {
    total.rises[spout.home().lane].add(spout.home().load, figure => max(-figure, 0))
    for other in spout.others() {
      total.rises[other.lane].add(other.load, figure => max(figure, 0))
    }

    total.route_count += spout.routes.size
    leeways.push(total)
  }

  leeways.reverse()
  leeways
}

// The centigrams unfilled, minus the day's value, and the spouts turned. The lowest is the best.
type Rank = (i128, i128, Int)

type Search {
  goals: List<Goal>,
  feed_price: Int,
  most_turns: Int,
  // The arrangement that's being tried: each stream's lane, and each lane's load.
  lanes: List<Lane>,
  loads: List<Load>,
  turns: Int = 0,
  // The best arrangement so far.
  best_lanes: List<Lane>,
  best_rank: Rank? = none,
  work_done: Int = 0,
}

fn Search.new(mill: Mill, most_turns: Int) -> Search {
  var goals = List<Goal>(), loads = List<Load>()
  for lane, grade in mill.products {
    load = Load.of(mill.blends[lane], grade, mill.hours)
    ordered = Int(grade.ordered_weight())
    protected: Int? = if load.is_within_limits() { min(load.weight, ordered) } else { none }
    goals.push(Goal { price: grade.price.units, ordered, protected })
    loads.push(load)
  }

  feed_price = goals[mill.feed()].price
  Search { goals, feed_price, most_turns, lanes: mill.lanes(), loads, best_lanes: mill.lanes() }
}

fn Search.shift(edit self, spout: Spout, from: Route, to: Route) {
  @loads[from.lane].add(from.load, figure => -figure)
  @loads[to.lane].add(to.load, figure => figure)
  @lanes[spout.stream] = to.lane
  @turns += Int(from.lane == spout.home().lane) - Int(to.lane == spout.home().lane)
}

// Keeps the arrangement that's being tried, if it harms no grade and is the best so far.
fn Search.consider(edit self) {
  @work_done += @loads.size
  var unfilled: i128 = 0, value: i128 = 0
  for lane, load in @loads {
    is_within_limits = load.is_within_limits()
    unfilled += @goals[lane].unfilled(load.weight, is_within_limits) else return
    value += i128(load.weight) * if is_within_limits { @goals[lane].price } else { @feed_price }
  }

  rank: Rank = (unfilled, -value, @turns)
  if @best_rank is some(so_far) and (so_far < rank or (so_far == rank and @best_lanes <= @lanes)) {
    return
  }

  @best_lanes = @lanes
  @best_rank = rank
}

// No harmless arrangement that comes from turning one or more of these spouts, which are at home,
// ranks better than this. It's none if they're all known to do harm.
fn Search.bound(self, open: [Spout], leeway: Leeway) -> Rank? {
  // The highest that each figure could be.
  var highest = copy @loads
  for lane, rise in leeway.rises { highest[lane].add(rise, figure => figure) }

  // The most that each lane could pay. A grade that's cheaper than feed pays more if it's off spec.
  var prices = List<Int>(), value: i128 = 0
  prices.reserve(@goals.size)
  for lane, goal in @goals {
    off_spec = if goal.protected is none { @feed_price } else { 0 }
    prices.push(if highest[lane].is_within_limits() { max(goal.price, off_spec) } else { off_spec })
    value += i128(@loads[lane].weight) * prices[lane]
  }

  // Each stream goes where it's paid the most. In a lane that it would be sure to spoil, it fills
  // no order and earns the price of feed, unless that lane is protected, when it can't go there.
  var gains = List<i128>()
  gains.reserve(open.size)
  for spout in open {
    var most: Int? = none
    for Route { lane, load } in spout.routes {
      var price = prices[lane]
      if not highest[lane].has_room_for(load) {
        highest[lane].weight -= load.weight
        if @goals[lane].protected is not none { continue }
        price = @feed_price
      }

      most = max(most else price, price)
    }

    gain = i128(spout.home().load.weight) * (try most - prices[spout.home().lane])
    if gain > 0 { gains.push(gain) } else { value += gain }
  }

  // Each gain takes a turn, so there may only be room for the largest.
  turns_left = @most_turns - @turns
  if gains.size > turns_left { gains.sort() }
  value += gains.last_items(turns_left).sum()

  var unfilled: i128 = 0
  for lane, load in highest {
    unfilled += try @goals[lane].unfilled(load.weight, load.is_within_limits())
  }

  (unfilled, -value, @turns + 1)
}

// Tries each way to set these spouts, which are at home, and leaves them there. It comes to each
// arrangement at most once, by turning its spouts in this list's order. Returns false if it gave
// up, because the work done had reached `stop_at`.
fn Search.explore(edit self, open: [Spout], stop_at: Int?) -> Bool {
  @explore_from(open, leeways_of(open, @loads.size), stop_at)
}

// The recursive part of `explore`, which goes on from the turns that have been made so far. It's
// handed each open spout's leeway, so that those are only worked out once.
fn Search.explore_from(edit self, open: [Spout], leeways: [Leeway], stop_at: Int?) -> Bool {
  @consider()
  if @turns >= @most_turns { return true }
  for at, spout in open {
    if stop_at is some(most) and @work_done >= most { return false }
    @work_done += @loads.size + leeways[at].route_count
    bound = @bound(open[at..], leeways[at]) else break
    if @best_rank is some(so_far) and so_far < bound { break }

    for other in spout.others() {
      @shift(spout, spout.home(), other)
      is_finished = @explore_from(open[at + 1..], leeways[at + 1..], stop_at)
      @shift(spout, other, spout.home())
      if not is_finished { return false }
    }
  }

  true
}

// Sets each of these spouts to its stream's lane in `lanes`.
fn Search.arrange(edit self, spouts: [Spout], lanes: [Lane]) {
  for spout in spouts {
    (from, to) = (@lanes[spout.stream], lanes[spout.stream])
    if from != to { @shift(spout, spout.route_to(from), spout.route_to(to)) }
  }
}

// Considers where taking the top suggestion again and again would lead, so that the plan is no
// worse. It leaves `mill` where it stopped, for a higher limit to go on from.
fn Search.follow_suggestions(edit self, edit mill: Mill, locks: Locks, spouts: [Spout], work: Int) {
  stop_at = @work_done + work
  loop {
    @arrange(spouts, mill.lanes())
    if @turns > @most_turns { return }
    @consider()

    if mill.streams.size > always_followed and @work_done >= stop_at { return }
    top = advice.suggestions(mill, locks).first() else return
    @work_done += work_for_suggestions(mill)

    // allow(slow-guard): it only looks through two spouts' reach.
    mill.apply(top.change)
  }
}

// Listing the suggestions doesn't count its own work, so it's charged as if it swapped each stream
// with every stream, and moved it to every lane.
fn work_for_suggestions(mill: Mill) -> Int {
  changes = mill.streams.size * (mill.streams.size + mill.products.size)
  work_for_a_change * changes
}

// Improves on the best so far, by searching one small part of the mill after another. The seed
// chooses them, so that a mill always gets the same plan.
fn Search.improve(edit self, spouts: [Spout], work: Int, seed: Int) {
  var rng = random.new(seed)
  stop_at = @work_done + work
  while @work_done < stop_at {
    part = @choose_part(spouts, edit rng)
    @work_done += spouts.size
    var start = copy @best_lanes
    for spout in part { start[spout.stream] = spout.home().lane }
    @arrange(spouts, start)
    _ = @explore(part, @work_done + work_for_a_part)
  }
}

// A few spouts that can trade flour among a few lanes. Each can also go home, or stay where it is.
fn Search.choose_part(self, spouts: [Spout], edit rng: random.Rng) -> List<Spout> {
  var order = List.filled_by(spouts.size, at => at), lanes = List<Lane>(), part = List<Spout>()
  rng.shuffle(edit order)
  (lane_count, spout_count) = (rng.between(2, 4), rng.between(4, 16))

  // It has two that are already turned, wherever they are, so that a limit's turns can be reused.
  var turned_to_add = 2
  for at in order {
    spout = spouts[at]
    (now, home) = (@best_lanes[spout.stream], spout.home().lane)
    is_near = lanes.is_empty() or lanes.has(now)
    if is_near and lanes.size < lane_count {
      lanes.push_unique(now)
      lanes.push_unique(spout.routes[rng.below(spout.routes.size)].lane)
    }

    if now != home and turned_to_add > 0 {
      turned_to_add -= 1
    } else if not is_near or part.size >= spout_count {
      continue
    }

    routes = spout.routes.filter(way => way.lane == home or way.lane == now or lanes.has(way.lane))
    if routes.size > 1 { part.push(Spout { stream: spout.stream, routes }) }
  }

  part.sorted_by(spout => -spout.home().load.weight)
}

// The work that each stage of `Search.run` may do. With none, exploring does all that it takes.
data Budget { exploring: Int?, following: Int, improving: Int }

// Explores from the arrangement that has these spouts at home. If that gives up, it looks for good
// arrangements in two cheaper ways. Returns whether it ruled out anything better than its best.
fn Search.run(
  edit self,
  spouts: [Spout],
  edit followed: Mill,
  locks: Locks,
  budget: Budget,
  seed: Int,
) -> Bool {
  if @explore(spouts, budget.exploring.map(work => @work_done + work)) { return true }
  @follow_suggestions(edit followed, locks, spouts, budget.following)
  @improve(spouts, budget.improving, seed)
  false
}

// The limits of a climb have to share the time. A full try at one is allowed all of `work`.
const full_tries_in_a_climb = 3
const short_tries_in_a_full_try = 20
const cheaper_stages_in_a_full_try = 5

// A limit only gets a short try if the one below it wasn't settled, or if those below it took long.
fn budget_in_climb(work: Int, work_done: Int, is_lower_settled: Bool) -> Budget {
  gets_full_try = is_lower_settled and work_done < full_tries_in_a_climb * work
  Budget {
    exploring: if gets_full_try { work } else { work / short_tries_in_a_full_try },
    following: work / cheaper_stages_in_a_full_try,
    improving: work / cheaper_stages_in_a_full_try,
  }
}

// Each stream's lane, and whether the search ruled out anything better.
pub data Found { lanes: List<Lane>, is_best_possible: Bool }

// Searches with each limit in turn, from 1 up, and keeps the best so far. No step may depend on
// `most_turns`: that's why a higher limit comes to each lower one's plan on its way.
fn climb(mill: Mill, locks: Locks, spouts: [Spout], most_turns: Turns, work: Int) -> Found {
  var search = Search.new(mill, 0), followed = copy mill, is_settled = true
  for limit in 1..=most_turns {
    search.most_turns = limit
    search.arrange(spouts, mill.lanes())
    budget = budget_in_climb(work, search.work_done, is_settled)
    is_settled = search.run(spouts, edit followed, locks, budget, seed: limit)
  }

  Found { lanes: search.best_lanes, is_best_possible: is_settled }
}

// Looks for the best arrangement within the limit. What it finds never ranks below what it would
// with a lower limit. Each stage of the search is allowed `work`, or a share of it.
pub fn best(mill: Mill, locks: Locks, limit: Limit, work: Int = usual_work) -> Found {
  spouts = free_spouts(mill, locks)
  is_small = are_few(spouts)
  if limit is some(most) and not is_small { return climb(mill, locks, spouts, most, work) }

  var search = Search.new(mill, limit else spouts.size), followed = copy mill
  exploring: Int? = if is_small { none } else { work }
  budget = Budget { exploring, following: work, improving: work }
  is_best_possible = search.run(spouts, edit followed, locks, budget, seed: 0)

  // No lower limit can beat the best possible, so they're only tried if that gave up.
  if not is_best_possible {
    search.arrange(spouts, climb(mill, locks, spouts, highest_limit, work).lanes)
    search.consider()
  }

  Found { lanes: search.best_lanes, is_best_possible }
}
