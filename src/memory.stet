// Has requests take turns for the memory that budget.stet gives them.
//
// More may really be in use than the budget's estimates say, as when removals leave gaps, or a slow
// check holds surveys that have changed. So the caches and the wells also only grow into memory
// that's measured to be free.
import runtime
import tasks
import server/slots
import ./budget { Needs }
import ./cache { Recent }
import ./refusal { Refusal }
import ./state { database, State }

const max_wait = 30s
const max_wait_to_save = 5s

// With no setting and no container, it's the machine's memory. A scene has no limit.
pub fn limit() -> Size { runtime.read(:memory_limit) else Size.max_items() }

// For a request that reads the wells. If they outgrow its share while it waits, it asks again.
pub fn with_share<T, E>(size_in: fn(State) -> Size fails Refusal, work: fn() -> T fails E) -> T
    fails E | Refusal {
  loop {
    share = size_in(database.state().value)
    needs = needs_with(share)
    outcome = take_turn(share, needs, () => {
      if not budget.fits_in_share(size_in(database.state().value), share) { return none }
      resize_caches(needs)
      some(work())
    })

    if take outcome is some(value) { return value }
  }
}

// For converting a survey that's to be saved. It also waits for memory that's really free, since
// the store holds on to old surveys while it rewrites its log.
pub fn with_share_to_save<T, E>(share: Size, work: fn() -> T fails E) -> T fails E | Refusal {
  if not needs_with(share).are_met_by(limit()) { fail Refusal.memory_full }
  deadline = Clock.monotonic() + max_wait_to_save
  loop {
    needs = needs_with(share)
    outcome = take_turn(share, needs, () => {
      resize_caches(needs)
      if is_really_free(share) { some(work()) } else { none }
    })

    if take outcome is some(value) { return value }
    if Clock.monotonic() > deadline or tasks.sleep(50ms) is not :woke { fail Refusal.memory_full }
  }
}

// Waits until the other requests leave enough for this share, and holds it while `work` runs.
fn take_turn<T, E>(share: Size, needs: Needs, work: fn() -> T fails E) -> T fails E | Refusal {
  for_requests = needs.for_requests(limit())
  slots.run_when_free_by_size("memory", share, for_requests, max_wait, work) else fail Refusal.busy
}

fn resize_caches(needs: Needs) {
  Recent.keep_within(needs.for_each_cache(limit(), in_use(needs)))
}

// It goes by the wells as they are now, which may have changed while the request waited.
fn is_really_free(share: Size) -> Bool {
  needs = needs_with(share)
  needs.free(limit(), in_use(needs)) >= 0
}

fn needs_with(share: Size) -> Needs {
  needs = Needs(database.state().value)
  Needs { ..needs, largest_request: max(needs.largest_request, share) }
}

// Where the runtime can't measure it, the wells' estimate stands in.
fn in_use(needs: Needs) -> Size { runtime.read(:memory_long_lived) else needs.wells }
