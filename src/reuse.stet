// Does the geometry on helper threads, and keeps recent results for later requests to build on.
//
// An entry is only a starting point, which is compared with the current survey before any of it is
// used. So nothing has to be invalidated, and it doesn't matter which of two racing entries is
// kept.
import cores
import lru { Lru }
import server/config
import ./comparison { Comparison }
import ./conversion { Conversion }
import ./counted { Counted }
import ./floor { Floor }
import ./footprint
import ./measure { Measure }
import ./profile { Profile }
import ./scoring { scores_at_least }
import ./search { is_closest }
import ./survey { Survey }
import ./well_path { WellPath }

const max_entries = 100_000

// The most that one cache's entries may weigh, however much memory there is.
const max_bytes = 320_000_000

// Roughly what each takes. A path counts again for each entry that shares it.
const entry_bytes = 512
const capsule_bytes = 80
const score_bytes = 8

pub shared port Recent = Cache {
  conversion,
  keep_conversion,
  floor,
  keep_floor,
  outdate,
  comparison,
  keep_comparison,
  profile,
  keep_profile,
  keep_within,
}

// The names of a proposal and a neighbor, and what's measured between them.
pub data Pair { proposal: Text, neighbor: Text, measure: Measure }

// Both kinds share one cache, so that either can have all of its room. A profile's key has its
// limit.
type Measurement = compared(Comparison) | profiled(Frozen<Profile>)

// A floor shares its surveys with the store, so they cost nothing until a well changes. The old
// survey then gets an empty entry with its weight, which is dropped after the floors that hold it.
type FloorKey = between(Pair) | outdated(number: Int)

pub type Cache {
  conversions: Lru<Text, Frozen<Conversion>>,
  floors: Lru<FloorKey, Floor?>,
  measurements: Lru<(Pair, Int?), Measurement>,
  outdated_count: Int = 0,
}

pub fn Cache.new() -> Cache {
  Cache {
    conversions: Lru.new(max_entries, max_bytes),
    floors: Lru.new(max_entries, max_bytes),
    measurements: Lru.new(max_entries, max_bytes),
  }
}

// The caches may take `total` bytes, but only `free` more than they do now.
fn Cache.keep_within(edit self, total: Int, free: Int) {
  resize(edit @conversions, total, free)
  resize(edit @floors, total, free)
  resize(edit @measurements, total, free)
}

// The weights leave out stations and lists' spare room, so each of the three only gets a fifth.
fn resize<K: Key + Copy, V>(edit cache: Lru<K, V>, total: Int, free: Int) {
  weight = cache.max_weight - cache.free_weight
  allowed = if free < 0 { 0 } else { min(total / 5, weight + free / 5) }
  cache.set_limits(max_entries, min(allowed, max_bytes))
}

fn Cache.conversion(edit self, name: Str) -> Frozen<Conversion>? { @conversions.get(name) }

fn Cache.keep_conversion(edit self, name: Str, take entry: Frozen<Conversion>, may_grow: Bool) {
  weight = entry_bytes + entry.path.capsules.size * capsule_bytes
  if not may_grow { @conversions.shrink_before_put(weight) }
  _ = @conversions.put(name, entry, weight)
}

fn Cache.floor(edit self, pair: Pair) -> Floor? { try @floors.get(:between(pair)) }

fn Cache.keep_floor(edit self, pair: Pair, take entry: Floor, may_grow: Bool) {
  if not may_grow { @floors.shrink_before_put(entry_bytes) }
  _ = @floors.put(:between(pair), entry, entry_bytes)
}

// Call this when a survey is no longer saved.
fn Cache.outdate(edit self, survey: Frozen<Survey>) {
  @outdated_count += 1

  // An entry that outweighed the whole cache would be ignored, and evict nothing.
  weight = min(footprint.of_well(survey.value), @floors.max_weight)
  _ = @floors.put(:outdated(@outdated_count), none, weight)
}

fn Cache.comparison(edit self, pair: Pair) -> Comparison? {
  :compared(entry) = try @measurements.get((pair, none)) else return none
  entry
}

fn Cache.keep_comparison(edit self, pair: Pair, take entry: Comparison, may_grow: Bool) {
  weight = entry_bytes + entry.capsule_count() * capsule_bytes
  if not may_grow { @measurements.shrink_before_put(weight) }
  _ = @measurements.put((pair, none), :compared(entry), weight)
}

fn Cache.profile(edit self, pair: Pair, limit: Int) -> Frozen<Profile>? {
  :profiled(entry) = try @measurements.get((pair, limit)) else return none
  entry
}

fn Cache.keep_profile(edit self, pair: Pair, take entry: Frozen<Profile>, may_grow: Bool) {
  weight =
    entry_bytes + entry.comparison.capsule_count() * capsule_bytes + entry.scores.size * score_bytes
  if not may_grow { @measurements.shrink_before_put(weight) }
  _ = @measurements.put((pair, entry.limit), :profiled(entry), weight)
}

// ## Work
// These return none if the task is canceled or past its deadline, or the server is overloaded.
// Their claims hold whatever is in the cache.

pub fn convert(name: Str, survey: Frozen<Survey>) -> Frozen<Conversion>? {
  claim if result is some(found) { found.survey.value == survey.value }

  // It builds on whatever is cached for this well.
  claim before Conversion.new(_, source) {
    any Recent.conversion(key) returned entry { key == name and identical(entry, source) }
  }

  earlier = Recent.conversion(name)
  if earlier is some(entry) and entry.survey == survey { return entry }

  current = try cores.compute(() => Frozen.of(Conversion(survey, earlier)))
  Recent.keep_conversion(name, current, config.has_memory_for_growth())
  current
}

// The neighbor is only converted if one of the two has changed.
pub fn floor_between(pair: Pair, proposal: Counted, neighbor: Frozen<Survey>) -> Int? {
  claim if result is some(least) {
    scores_at_least(proposal.measure, proposal.survey.value, neighbor.value, least)
  }

  earlier = Recent.floor(pair)
  current = if earlier is some(entry) and entry.renewed(proposal, neighbor) is some(same) {
    same
  } else {
    converted = try convert(pair.neighbor, neighbor)
    try cores.compute(() => Floor(proposal, converted.value, earlier))
  }

  Recent.keep_floor(pair, current, config.has_memory_for_growth())
  current.least
}

pub fn compare(pair: Pair, proposal: Frozen<WellPath>, neighbor: Frozen<WellPath>) -> Comparison? {
  claim if result is some(found) {
    is_closest(found.closest, pair.measure, proposal.value, neighbor.value)
  }

  earlier = Recent.comparison(pair)
  current = try cores.compute(() => Comparison(pair.measure, proposal, neighbor, earlier))
  Recent.keep_comparison(pair, current, config.has_memory_for_growth())
  current
}

pub fn profile(
  pair: Pair,
  proposal: Frozen<WellPath>,
  neighbor: Frozen<WellPath>,
  limit: Int,
) -> Frozen<Profile>? {
  claim if result is some(found) {
    found.is_about(pair.measure, proposal.value, neighbor.value, limit)
  }

  earlier = Recent.profile(pair, limit)
  current =
    try cores.compute(() => Frozen.of(Profile(pair.measure, proposal, neighbor, limit, earlier)))
  Recent.keep_profile(pair, current, config.has_memory_for_growth())
  current
}
