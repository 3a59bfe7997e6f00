// Does the geometry on helper threads, and keeps recent results for later requests to build on.
//
// An entry is only a starting point, which is compared with the current survey before any of it is
// used. So nothing has to be invalidated, and it doesn't matter which of two racing entries is
// kept.
import cores
import lru { Lru }
import server/config
import ./clearance { is_closest, keeps_away }
import ./comparison { Comparison }
import ./conversion { Conversion, is_path_of }
import ./survey { Survey }
import ./well_path { WellPath }

const max_entries = 100_000

// A cache may use this many bytes, or a twelfth of the memory limit if that's less. It only gives
// way as entries are added, so it has to leave room for the requests that add them.
const max_bytes = 320_000_000

// Roughly what a capsule takes. A path counts again for each entry that shares it.
const capsule_bytes = 80

pub shared port Recent = Cache { conversion, keep_conversion, comparison, keep_comparison }

// The names of a proposal and a neighbor.
pub type Pair = (Text, Text)

pub type Cache { conversions: Lru<Text, Frozen<Conversion>>, comparisons: Lru<Pair, Comparison> }

pub fn Cache.new(memory_limit: Int? = none) -> Cache {
  bytes = if memory_limit is some(limit) { min(max_bytes, limit / 12) } else { max_bytes }
  Cache { conversions: Lru.new(max_entries, bytes), comparisons: Lru.new(max_entries, bytes) }
}

fn Cache.conversion(edit self, name: Str) -> Frozen<Conversion>? { @conversions.get(name) }

fn Cache.keep_conversion(edit self, name: Str, take entry: Frozen<Conversion>, may_grow: Bool) {
  weight = entry.path.capsules.size * capsule_bytes
  if not may_grow { @conversions.shrink_before_put(weight) }
  _ = @conversions.put(name, entry, weight)
}

fn Cache.comparison(edit self, pair: Pair) -> Comparison? { @comparisons.get(pair) }

fn Cache.keep_comparison(edit self, pair: Pair, take entry: Comparison, may_grow: Bool) {
  weight = entry.capsule_count() * capsule_bytes
  if not may_grow { @comparisons.shrink_before_put(weight) }
  _ = @comparisons.put(pair, entry, weight)
}

// ## Work
// These return none if the task is canceled or past its deadline, or the server is overloaded.
// Their claims hold whatever is in the cache.

pub fn path_of(name: Str, survey: Frozen<Survey>) -> Frozen<WellPath>? {
  claim if result is some(path) { is_path_of(path.value, survey.value) }

  earlier = Recent.conversion(name)
  if earlier is some(entry) and entry.survey == survey { return entry.path }

  current = try cores.compute(() => Frozen.of(Conversion(survey, earlier)))
  Recent.keep_conversion(name, current, config.has_memory_for_growth())
  current.path
}

pub fn floor(pair: Pair, proposal: Frozen<WellPath>, neighbor: Frozen<WellPath>) -> Int? {
  claim if result is some(least) { keeps_away(proposal.value, neighbor.value, least) }

  earlier = Recent.comparison(pair)
  cores.compute(() => comparison.floor(proposal.value, neighbor.value, earlier))
}

pub fn compare(pair: Pair, proposal: Frozen<WellPath>, neighbor: Frozen<WellPath>) -> Comparison? {
  claim if result is some(found) { is_closest(found.closest, proposal.value, neighbor.value) }

  earlier = Recent.comparison(pair)
  current = try cores.compute(() => Comparison(proposal, neighbor, earlier))
  Recent.keep_comparison(pair, current, config.has_memory_for_growth())
  current
}
