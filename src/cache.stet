// Holds the recent work that reuse.stet builds on, and drops the least recently used.
//
// Two things hold its growth back. `keep_within` gives it a budget as each request starts. But a
// check can go on adding entries for 30 s, while uploads or the store use up the memory that was
// free then. So `put` also asks the runtime before it adds each entry.
import lru { Lru }
import server/config
import ./comparison { Comparison }
import ./conversion { Conversion }
import ./floor { Floor }
import ./footprint
import ./measure { Measure }
import ./profile { Profile }
import ./survey { Survey }

const max_entries = 100_000

// The most that one cache's entries may weigh, however much memory there is.
const max_bytes = 320_000_000

// Roughly what each takes. A path counts again for each entry that shares it.
const entry_bytes = 512
const capsule_bytes = 80
const score_bytes = 8

pub shared port Recent = Cache {
  conversion,
  keep_conversion,
  floor,
  keep_floor,
  outdate,
  comparison,
  keep_comparison,
  profile,
  keep_profile,
  keep_within,
}

// The names of a proposal and a neighbor, and what's measured between them.
pub data Pair { proposal: Text, neighbor: Text, measure: Measure }

// Both kinds share one cache, so that either can have all of it. A profile's key has its
// limit.
type Measurement = compared(Comparison) | profiled(Frozen<Profile>)

// A floor shares its surveys with the store, so they cost nothing until a well changes. The old
// survey then gets an empty entry with its weight, which is dropped after the floors that hold it.
type FloorKey = between(Pair) | outdated(number: Int)

pub type Cache {
  conversions: Lru<Text, Frozen<Conversion>>,
  floors: Lru<FloorKey, Floor?>,
  measurements: Lru<(Pair, Int?), Measurement>,
  outdated_count: Int = 0,
}

pub fn Cache.new() -> Cache {
  Cache {
    conversions: Lru.new(max_entries, max_bytes),
    floors: Lru.new(max_entries, max_bytes),
    measurements: Lru.new(max_entries, max_bytes),
  }
}

// The caches may take `total` bytes, but only `free` more than they do now.
fn Cache.keep_within(edit self, total: Int, free: Int) {
  resize(edit @conversions, total, free)
  resize(edit @floors, total, free)
  resize(edit @measurements, total, free)
}

// The weights leave out stations and lists' spare room, so each of the three only gets a fifth.
fn resize<K: Key + Copy, V>(edit cache: Lru<K, V>, total: Int, free: Int) {
  weight = cache.max_weight - cache.free_weight
  allowed = if free < 0 { 0 } else { min(total / 5, weight + free / 5) }
  cache.set_limits(max_entries, min(allowed, max_bytes))
}

fn put<K: Key + Copy, V>(edit entries: Lru<K, V>, key: K, take entry: V, bytes: Int) {
  from key

  if not config.has_memory_for_growth() { entries.shrink_before_put(bytes) }
  _ = entries.put(key, entry, bytes)
}

fn Cache.conversion(edit self, name: Str) -> Frozen<Conversion>? { @conversions.get(name) }

fn Cache.keep_conversion(edit self, name: Str, take entry: Frozen<Conversion>) {
  weight = entry_bytes + entry.path.capsules.size * capsule_bytes
  put(edit @conversions, name, entry, weight)
}

fn Cache.floor(edit self, pair: Pair) -> Floor? { try @floors.get(:between(pair)) }

fn Cache.keep_floor(edit self, pair: Pair, take entry: Floor) {
  put(edit @floors, :between(pair), entry, entry_bytes)
}

// Call this when a survey is no longer saved.
fn Cache.outdate(edit self, survey: Frozen<Survey>) {
  @outdated_count += 1

  // An entry that outweighed the whole cache would be ignored, and evict nothing.
  weight = min(footprint.of_well(survey.value), @floors.max_weight)
  _ = @floors.put(:outdated(@outdated_count), none, weight)
}

fn Cache.comparison(edit self, pair: Pair) -> Comparison? {
  :compared(entry) = try @measurements.get((pair, none)) else return none
  entry
}

fn Cache.keep_comparison(edit self, pair: Pair, take entry: Comparison) {
  weight = entry_bytes + entry.capsule_count() * capsule_bytes
  put(edit @measurements, (pair, none), :compared(entry), weight)
}

fn Cache.profile(edit self, pair: Pair, limit: Int) -> Frozen<Profile>? {
  :profiled(entry) = try @measurements.get((pair, limit)) else return none
  entry
}

fn Cache.keep_profile(edit self, pair: Pair, take entry: Frozen<Profile>) {
  weight =
    entry_bytes + entry.comparison.capsule_count() * capsule_bytes + entry.scores.size * score_bytes
  put(edit @measurements, (pair, entry.limit), :profiled(entry), weight)
}
