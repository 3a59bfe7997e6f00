// Keeps the wells within the memory limit, with room to serve them.
//
// What they need is worked out from the saved wells alone, so it's the same after a restart. More
// may really be in use, as when removals leave gaps, or a slow check holds surveys that have
// changed. So the caches and the wells also only grow into memory that's measured to be free.
import runtime
import tasks
import server/slots
import ./footprint
import ./refusal { Refusal }
import ./cache { Recent }
import ./scan { batch_size }
import ./state { database, State }

// The runtime stops large requests at 75%. The rest of that is for the rows that clients are
// sending, and the store's buffers.
const usable_percent = 70

// A check or a LIST takes this much for each well, in its lists of them.
const listed_bytes = 400

const max_wait = 30s
const max_wait_to_save = 5s

// With no setting and no container, it's the machine's memory. A scene has no limit.
pub fn limit() -> Size { runtime.read(:memory_limit) else Size.max_items() }

pub data Needs { wells: Size, largest_request: Size }

pub fn Needs.new(state: State) -> Needs {
  // A check works on its proposal and a batch of drilled wells.
  paths = state.largest_paths(:planned, 1) + state.largest_paths(:drilled, batch_size + 1)
  Needs {
    wells: state.footprint(),
    largest_request: for_listing(state) + paths.sorted().last_items(batch_size + 1).sum(),
  }
}

fn Needs.spare(self, limit: Size) -> Int {
  limit / 100 * usable_percent - @wells - @largest_request
}

pub fn Needs.are_met_by(self, limit: Size) -> Bool { @spare(limit) >= 0 }

pub fn Needs.least_limit(self) -> Size {
  claim @are_met_by(result)

  (@wells + @largest_request).ceil_div(usable_percent) * 100
}

// Growth stops a little early, so that a full server has room for caches and small requests.
pub fn Needs.may_become(self, after: Needs, limit: Size) -> Bool {
  claim if result and @are_met_by(limit) { after.are_met_by(limit) }

  after.spare(limit) >= min(@spare(limit), limit / 16)
}

// ## Requests

pub fn for_listing(state: State) -> Size { state.well_count() * listed_bytes }

pub fn for_path(state: State, handle: Str) -> Size {
  footprint.of_path(state.well(handle).survey.value)
}

pub fn for_check(state: State, handle: Str) -> Size {
  for_listing(state) + for_path(state, handle) + state.largest_paths(:drilled, batch_size).sum()
}

// Waits until the other requests leave room for this one. What the wells and the largest request
// don't need is shared between the caches and further requests.
pub fn with_share<T, E>(size_in: fn(State) -> Size fails Refusal, work: fn() -> T fails E) -> T
    fails E | Refusal {
  loop {
    bytes = size_in(database.state().value)
    needs = needs_with(bytes)
    spare = max(needs.spare(limit()), 0)
    for_caches = spare / 8 * 5
    for_requests = needs.largest_request + spare - for_caches
    outcome = slots.run_when_free_by_size("memory", bytes, for_requests, max_wait, () => {
      // If the wells have grown much while it waited, it asks again.
      if size_in(database.state().value) > bytes + bytes / 8 { return none }
      Recent.keep_within(for_caches, needs.measured_spare())
      some(work())
    }) else fail Refusal.busy

    if take outcome is some(value) { return value }
  }
}

// For converting a survey that's to be saved. It also waits for memory that's really free, since
// the store holds on to old surveys while it rewrites its log.
pub fn with_share_to_save<T, E>(bytes: Size, work: fn() -> T fails E) -> T fails E | Refusal {
  if not needs_with(bytes).are_met_by(limit()) { fail Refusal.memory_full }
  deadline = Clock.monotonic() + max_wait_to_save
  loop {
    outcome = with_share(
      _ => bytes,
      () => if needs_with(bytes).measured_spare() < 0 { none } else { some(work()) },
    )

    if take outcome is some(value) { return value }
    if Clock.monotonic() > deadline or tasks.sleep(50ms) is not :woke { fail Refusal.memory_full }
  }
}

fn needs_with(request_bytes: Size) -> Needs {
  needs = Needs(database.state().value)
  Needs { ..needs, largest_request: max(needs.largest_request, request_bytes) }
}

fn Needs.measured_spare(self) -> Int {
  Needs { ..self, wells: runtime.read(:memory_long_lived) else @wells }.spare(limit())
}
