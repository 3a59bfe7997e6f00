// The saved wells.
import server/saved_state
import server/store
import ./conversion { capsules_of, is_path_of }
import ./footprint
import ./measure { Measure }
import ./refusal { Refusal }
import ./scoring { scores_at_least }
import ./survey { Survey }
import ./well_path { Envelope, WellPath }

const max_wells = 10_000

// A drilled well is a neighbor of every other well. A planned one is nobody's neighbor.
pub type Kind = drilled | planned

// The envelope of the survey's path is saved, so that a distant well is ruled out without being
// converted. A release that changes how paths or radii are worked out has to work it out again.
pub data Well { name: Text, kind: Kind, survey: Frozen<Survey>, envelope: Envelope }

// Whether it's safe to rule this well out by its envelope.
pub spec fn Well.is_enclosed(self) -> Bool {
  opaque

  every capsule in capsules_of(@survey.value) { @envelope.encloses(capsule) }
}

// A well that's ready to save. If Well had this claim, the store would test it by converting every
// survey at startup.
pub type Converted { pub readonly well: Well }
  claim @well.is_enclosed()

pub fn Converted.new(name: Str, kind: Kind, survey: Frozen<Survey>, path: WellPath) -> Converted {
  proved require is_path_of(path, survey.value)

  Converted { well: Well { name, kind, survey, envelope: path.envelope } }
}

// An index keeps a total for each key, so to get one total, every well has the same key.
const every_well = ""

data WellIndexes {
  name: store.Index<Text>,
  bytes: store.Index<Text>,
  path_bytes: store.Index<(Text, Int)>,  // by kind first, since only drilled wells are neighbors
}

WellIndexes is store.Indexes<Text, Well> {
  fn add_keys(edit self, _handle: Text, well: Well) {
    @name.add_unique(well.name)
    @bytes.add_amount(every_well, footprint.of_well(well.survey.value))
    @path_bytes.add((well.kind.name, footprint.of_path(well.survey.value)))
  }
}

pub type State {
  wells: store.Table<Text, Well, store.InMemory, WellIndexes> = store.Table(max_rows: max_wells),
}

pub State is store.Tables

pub const database = saved_state.Database<State>.new()

pub State is saved_state.Stored {
  fn rules(_before: State, _after: State, edit _tx: saved_state.Tx) {}
}

pub spec fn State.is_valid(self) -> Bool {
  every handle: Text {
    if @wells.row(handle) is some(well) { well.is_enclosed() }
  }
}

pub proof fn new_state_is_valid() { claim State {}.is_valid() }

pub fn State.well(self, handle: Str) -> Well fails Refusal {
  claim if @wells.row(handle) is some(well) {
    succeeds and result == well
  } else {
    fails :unknown_handle
  }

  @wells.get(handle) else fail Refusal.unknown_handle
}

// Returns each well with its handle, oldest first.
pub fn State.all_wells(self) -> List<(Text, Well)> { @wells.all().to_list() }

pub fn State.neighbors_of(self, handle: Str) -> List<Well> {
  // No drilled well is left out, and nothing else is taken for a neighbor.
  claim every other: Text {
    if @wells.row(other) is some(well) and other != handle and well.kind is :drilled {
      result.has(well)
    }
  }

  claim every well in result {
    well.kind is :drilled
      and any entry in @wells.entries() { entry.0 != handle and entry.1 == well }
  }

  @all_wells().filter_map(((other, well)) => if other != handle and well.kind is :drilled {
    well
  } else {
    none
  })
}

// Whether no counted part of this well scores below `least` with any part of any other that's
// drilled.
pub spec fn State.is_safe_to_drill(self, handle: Str, measure: Measure, least: Int) -> Bool {
  @wells.row(handle) is some(proposal) and every other: Text {
    if @wells.row(other) is some(well) and other != handle and well.kind is :drilled {
      scores_at_least(measure, proposal.survey.value, well.survey.value, least)
    }
  }
}

// ## Memory

pub fn State.well_count(self) -> Size { @wells.size() }

pub fn State.footprint(self) -> Int { @wells.sum_by(it => it.bytes, every_well) }

// The footprints of up to `count` paths.
pub fn State.largest_paths(self, kind: Kind, count: Size) -> List<Int> {
  @wells
    .all_by(it => it.path_bytes)
    .under(kind.name)
    .reversed()
    .limit(count)
    .map(row => row.walk_key().1)
}

// ## Changes
// Each leaves all other wells as they were, and changes nothing if it's refused.

pub fn State.add(edit self, handle: Str, converted: Converted) fails Refusal {
  claim if succeeds {
    (old @wells).row(handle) is none and @wells.row(handle) == converted.well
  }

  claim @wells.differs_only_at(old @wells, handle)
  claim if fails { identical(self, old self) }

  well = converted.well
  if @wells.has_conflict(handle, well) { fail Refusal.name_taken }
  if @wells.size() >= max_wells { fail Refusal.too_many_wells }
  @wells.insert(handle, well)
}

pub fn State.replace(edit self, handle: Str, converted: Converted) fails Refusal {
  claim if succeeds {
    (old @wells).row(handle) is not none and @wells.row(handle) == converted.well
  }

  claim @wells.differs_only_at(old @wells, handle)
  claim if fails { identical(self, old self) }

  well = converted.well
  if not @wells.has(handle) { fail Refusal.unknown_handle }
  if @wells.has_conflict(handle, well) { fail Refusal.name_taken }
  @wells.put(handle, well)
}

pub fn State.remove(edit self, handle: Str) fails Refusal {
  claim if succeeds { @wells.row(handle) is none }
  claim @wells.differs_only_at(old @wells, handle)
  claim if fails { identical(self, old self) }

  if not @wells.has(handle) { fail Refusal.unknown_handle }
  @wells.remove(handle)
}
