// Draws the lanes side by side: each one's blend and earnings, and below those its streams.
import extra/term_ui as ui
import extra/tui { Style }
import ./app { App }
import ./figures
import ./mill { Lane, Mill, Stream }
import ./product { Status, Verdict }

const narrowest_lane = 15

// A lane this wide has room for each stream's protein and ash.
const wide_lane = 29

// A lane's name, its figures and its streams' heading, with one stream and a count of the others.
pub const least_rows = 13

pub const muted = Style { dim: true }
pub const good = Style { color: :green }
pub const bad = Style { color: :red, bold: true }
pub const caution = Style { color: :yellow, bold: true }

table status_style(status: Status) -> Style {
  :passes         => good
  :short          => caution
  :outside_limits => bad
  :empty          => muted
}

// The arrows say the same as the color, for a terminal that has none.
table verdict_mark(verdict: Verdict) -> Str {
  :under  => "▼"
  :inside => ""
  :over   => "▲"
}

// In a currency with long prices, fewer lanes are shown, so that no figure or status is cut.
fn lane_width(mill: Mill) -> Int {
  var width = narrowest_lane
  for lane, product in mill.products {
    width = max(width, "off spec {figures.price(product.price)}/t".size)
    width = max(width, "Value {figures.money(mill.lane_value(lane))}".size)
  }

  width
}

// The first of `room` items to show, out of `count`, so that `focus` is near the middle.
fn window_start(count: Int, room: Int, focus: Int) -> Int {
  max(min(focus - room / 2, count - room), 0)
}

// The figures are those of `preview`, while the streams stay where they are until it's accepted.
pub fn show(state: App, preview: Mill, has_streams: Bool) {
  height: ui.Length = if has_streams { :fill } else { :fit }
  ui.with_size(height: height, (columns, _) => {
    count = state.mill.products.size
    shown = ((columns + 1) / (lane_width(state.mill) + 1)).clamp(1, count)
    first = window_start(count, shown, state.lane)
    is_wide = (columns + 1) / shown > wide_lane
    ui.row(
      height: :fill,
      () => for lane in first..first + shown {
        if lane > first { ui.separator() }
        ui.column(width: :fill, style: Style { dim: not state.can_visit(lane) }, () => {
          before = if lane == first and first > 0 { "◂ " } else { "" }
          after = if lane == first + shown - 1 and lane < count - 1 { " ▸" } else { "" }
          style = Style { bold: true, color: if lane == state.lane { :cyan } else { :usual } }
          pair("{before}{state.mill.products[lane].name}", after, style)
          summary(preview, lane)
          difference(preview.lane_value(lane) - state.mill.lane_value(lane))
          if has_streams { streams(state, lane, is_wide) }
        })
      },
    )
  })
}

// A label and its figure. If there's no room for both, it's the label that's cut.
fn pair(label: Str, figure: Str, style: Style = Style {}) {
  ui.row(style: style, () => {
    ui.label(label, width: :fill)
    ui.label(figure, width: :fit)
  })
}

fn summary(mill: Mill, lane: Lane) {
  (product, blend, status) = (mill.products[lane], mill.blends[lane], mill.status(lane))
  is_feed = lane == mill.feed()
  price = "{figures.price(mill.price_of(lane, blend))}/t"
  pair(if is_feed { "" } else { figures.status(status) }, price, status_style(status))

  quality(
    "Protein",
    figures.protein(blend, product),
    product.protein.judge(blend.protein, blend.flow),
  )
  ui.label(figures.limits(product.protein), style: muted, align: :right)
  quality("Ash", figures.ash(blend, product), product.ash.judge(blend.ash, blend.flow))
  ui.label(figures.limits(product.ash), style: muted, align: :right)

  is_short = blend.day_weight(mill.hours) < product.ordered_weight()
  quality(
    "Tonnes",
    figures.tonnes(blend, product, mill.hours),
    if is_short { :under } else { :inside },
  )
  order = if product.order == 0 { "-" } else { "order {figures.order(product)}" }
  ui.label(order, style: muted, align: :right)
  pair("Value", figures.money(mill.lane_value(lane)), Style { bold: true })
}

fn difference(gain: i128) {
  ui.label(
    if gain == 0 { "" } else { figures.gain(gain) },
    style: if gain > 0 { good } else { bad },
    align: :right,
  )
}

fn quality(label: Str, figure: Str, verdict: Verdict) {
  pair(label, "{verdict_mark(verdict)}{figure}", if verdict is :inside { Style {} } else { bad })
}

fn columns_of(flow: Str, protein: Str, ash: Str, is_wide: Bool) -> Text {
  if is_wide { " {flow} {protein.pad_start(6)} {ash.pad_start(6)}" } else { " {flow}" }
}

// A narrow lane has no room for both a lock and the flow, which is also shown below the lanes.
fn stream_row(stream: Stream, is_locked: Bool, is_wide: Bool, style: Style) {
  protein = figures.percent(stream.protein, figures.protein_places)
  ash = figures.percent(stream.ash, figures.ash_places)
  flow: Text = if is_locked { "locked" } else { figures.flow(stream.flow) }
  pair(stream.name, columns_of(flow, protein, ash, is_wide), style)
}

// A held stream is also shown at the top of the lane that it would go to.
fn rows_of(state: App, lane: Lane) -> List<Size> {
  var rows = state.mill.streams_in(lane)
  if state.mode is :holding(hold) and lane == state.lane and not rows.has(hold.stream) {
    rows.insert(0, hold.stream)
  }

  rows
}

fn row_style(state: App, lane: Lane, at: Size, is_cursor: Bool) -> Style {
  :holding(hold) = state.mode else return Style { reverse: is_cursor }
  if at != hold.stream {
    can_swap = state.mill.allows(:swap(hold.stream, at)) and not state.locks.has(at)
    return Style { reverse: is_cursor, dim: not can_swap }
  }

  if lane == state.lane {
    Style { ..caution, reverse: is_cursor }
  } else {
    Style { dim: true, strike: true }
  }
}

fn streams(state: App, lane: Lane, is_wide: Bool) {
  members = rows_of(state, lane)
  cursor = if lane == state.lane { state.selected() } else { none }
  pair("Stream", columns_of("kg/h", "prot", "ash", is_wide), Style { dim: true, underline: true })
  if members.is_empty() {
    return ui.label("(none)", style: Style { dim: true, reverse: lane == state.lane })
  }

  ui.with_size((_, rows) => {
    // If some don't fit, the last row says how many.
    room = if members.size > rows { max(rows - 1, 1) } else { rows }
    first = window_start(members.size, room, members.find_where(at => cursor == at) else 0)
    visible = members[first..].first_items(room)
    for at in visible {
      style = row_style(state, lane, at, cursor == at)
      stream_row(state.mill.streams[at], state.locks.has(at), is_wide, style)
    }

    below = members.size - first - visible.size
    if members.size > rows and rows > 1 {
      ui.label("↑{first} ↓{below} more", style: muted, align: :right)
    }
  })
}
