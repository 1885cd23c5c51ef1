// Where the crew may have left each spout, since the program can't know which sheet they followed.
import unicode { name_key }
import ./by_name { Settings }

// Both lists have the latest last, and any sheet counts as later than any table. Their items are
// frozen because the interface's state is copied at every key.
pub type Earlier {
  pub readonly tables: List<Frozen<Settings>>,
  pub readonly sheets: List<Frozen<Settings>>,
}

pub fn Earlier.new(take in_table: Settings, take on_sheet: Settings) -> Earlier {
  Earlier { tables: [Frozen.of(in_table)], sheets: [Frozen.of(on_sheet)] }
}

pub spec fn Earlier.keeps_sheets_of(self, older: Earlier) -> Bool {
  @sheets.size >= older.sheets.size
    and every at, settings in older.sheets { identical(@sheets[at], settings) }
}

// Adds the spouts that a table has gained.
pub fn Earlier.add_spouts(edit self, before: Settings, take after: Settings) {
  after.retain((spout, _) => not before.has(spout))
  if not after.is_empty() { @tables.push(Frozen.of(after)) }
}

pub fn Earlier.add_sheet(edit self, take settings: Settings) {
  if @sheets.last() is some(last) and last.value == settings { return }
  @sheets.push(Frozen.of(settings))
}

// Returns the latest of this spout's earlier lanes that isn't `lane`.
pub fn Earlier.turn_from(self, spout: Str, lane: Str) -> Text? {
  // No crew that followed one of these sheets or tables walks past a spout that has to be turned.
  claim (result is none) == (all_agree(@sheets, spout, lane) and all_agree(@tables, spout, lane))

  last_other_lane(@sheets, spout, lane) else last_other_lane(@tables, spout, lane)
}

spec fn all_agree(list: [Frozen<Settings>], spout: Str, lane: Str) -> Bool {
  every settings in list {
    if settings.value.get(name_key(spout)) is some(was) { name_key(was) == name_key(lane) }
  }
}

fn last_other_lane(list: [Frozen<Settings>], spout: Str, lane: Str) -> Text? {
  (spout_key, lane_key) = (name_key(spout), name_key(lane))
  for settings in reverse list {
    if settings.value.get(spout_key) is some(was) and name_key(was) != lane_key { return was }
  }

  none
}
