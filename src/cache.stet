// Holds the recent work that reuse.stet builds on, and drops the least recently used.
//
// Two things hold its growth back. `keep_within` gives it a budget as each request starts. But a
// check can go on adding entries for 30 s, while uploads or the store use up the memory that was
// free then. So `put` also asks the runtime before it adds each entry.
import lru { Lru }
import server/config
import ./comparison { Comparison }
import ./conversion { Conversion }
import ./floor { Floor }
import ./footprint { entry_bytes }
import ./measure { Measure }
import ./profile { Profile }
import ./survey { Survey }

const max_entries = 100_000

pub shared port Recent = Cache {
  conversion,
  keep_conversion,
  floor,
  keep_floor,
  charge_for,
  comparison,
  keep_comparison,
  profile,
  keep_profile,
  keep_within,
}

// The names of a proposal and a neighbor, and what's measured between them.
pub data Pair { proposal: Text, neighbor: Text, measure: Measure }

// Both kinds share one cache, so that either can have all of it. A profile's key has its limit.
type Measurement = compared(Comparison) | profiled(Frozen<Profile>)

pub type Cache {
  conversions: Lru<Text, Frozen<Conversion>>,
  floors: Floors,
  measurements: Lru<(Pair, Int?), Measurement>,
}

pub fn Cache.new(max_bytes: Size) -> Cache {
  Cache {
    conversions: Lru.new(max_entries, max_bytes),
    floors: Floors { newer: Lru.new(max_entries, max_bytes) },
    measurements: Lru.new(max_entries, max_bytes),
  }
}

// One cache may take `total` bytes, but only `growth` more than it does now.
pub data Allowance { total: Size, growth: Size }

fn Allowance.given(self, bytes_now: Int) -> Int { min(@total, bytes_now + @growth) }

fn Cache.keep_within(edit self, allowance: Allowance) {
  resize(edit @conversions, allowance)
  resize(edit @measurements, allowance)
  @floors.resize(allowance.given(@floors.bytes()))
}

fn resize<K: Key + Copy, V>(edit entries: Lru<K, V>, allowance: Allowance) {
  entries.set_limits(max_entries, allowance.given(entries.max_weight - entries.free_weight))
}

fn put<K: Key + Copy, V>(edit entries: Lru<K, V>, key: K, take entry: V, bytes: Int) {
  from key

  if not config.has_memory_for_growth() { entries.shrink_before_put(bytes) }
  _ = entries.put(key, entry, bytes)
}

fn Cache.conversion(edit self, name: Str) -> Frozen<Conversion>? { @conversions.get(name) }

fn Cache.keep_conversion(edit self, name: Str, take entry: Frozen<Conversion>) {
  bytes = footprint.of_entry(entry.path.capsules.size)
  put(edit @conversions, name, entry, bytes)
}

fn Cache.floor(self, pair: Pair) -> Floor? { @floors.get(pair) }

fn Cache.keep_floor(edit self, pair: Pair, take entry: Floor) { @floors.keep(pair, entry) }

// Takes a survey that the store has let go of.
fn Cache.charge_for(edit self, retired: Frozen<Survey>) {
  @floors.charge(footprint.of_well(retired.value))
}

fn Cache.comparison(edit self, pair: Pair) -> Comparison? {
  :compared(entry) = try @measurements.get((pair, none)) else return none
  entry
}

fn Cache.keep_comparison(edit self, pair: Pair, take entry: Comparison) {
  bytes = footprint.of_entry(entry.capsule_count())
  put(edit @measurements, (pair, none), :compared(entry), bytes)
}

fn Cache.profile(edit self, pair: Pair, limit: Int) -> Frozen<Profile>? {
  :profiled(entry) = try @measurements.get((pair, limit)) else return none
  entry
}

fn Cache.keep_profile(edit self, pair: Pair, take entry: Frozen<Profile>) {
  bytes = footprint.of_entry(entry.comparison.capsule_count(), entry.scores.size)
  put(edit @measurements, (pair, entry.limit), :profiled(entry), bytes)
}

// ## Floors

// A floor shares its surveys with the store, so they cost nothing until a change retires one. Any
// floor from before that change may still hold it, so the floors are charged for all that has been
// retired since the oldest of them was kept.
type Floors {
  oldest: (Pair, KeptFloor)? = none,  // An Lru only shows its oldest entry by giving it up.
  newer: Lru<Pair, KeptFloor>,
  retired_bytes: Int = 0,
}

type KeptFloor { floor: Floor, retired_before: Int }

fn Floors.bytes(self) -> Int {
  (_, oldest) = @oldest else return 0
  (1 + @newer.size()) * entry_bytes + @retired_bytes - oldest.retired_before
}

// It only peeks, so that the floors stay in the order in which they were kept.
fn Floors.get(self, pair: Pair) -> Floor? {
  if @oldest is some((key, kept)) and key == pair { return kept.floor }
  @newer.value(try @newer.peek_index(pair)).floor
}

fn Floors.keep(edit self, pair: Pair, take floor: Floor) {
  if @oldest is some((key, _)) and key == pair { @oldest = none }
  put(edit @newer, pair, KeptFloor { floor, retired_before: @retired_bytes }, entry_bytes)
  @trim()
}

fn Floors.charge(edit self, bytes: Size) {
  @retired_bytes += bytes
  @trim()
}

fn Floors.resize(edit self, bytes: Int) {
  @newer.set_limits(max_entries, bytes)
  @trim()
}

fn Floors.trim(edit self) {
  while @oldest is none or @bytes() > @newer.max_weight {
    @oldest = @newer.pop_oldest()
    if @oldest is none { return }
  }
}
