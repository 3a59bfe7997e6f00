// Keeps the wells within the memory limit, with room to serve them.
//
// What they need is worked out from the saved wells alone, and isn't measured. So it's the same
// after a restart, and doesn't depend on what other clients are doing.
import runtime
import ./scan { batch_size }
import ./state { State }

// The runtime stops large requests at 75%. The rest of that is for the rows that clients are
// sending, and the store's buffers.
const usable_percent = 70

// A check or a LIST takes this much for each well, in its lists of them.
const listed_bytes = 400

// With no setting and no container, it's the machine's memory. A scene has no limit.
pub fn limit() -> Int { runtime.read(:memory_limit) else Size.max_items() }

pub data Needs { wells: Int, largest_request: Int }

pub fn Needs.new(state: State) -> Needs {
  // A check works on its proposal and a batch of drilled wells.
  paths = state.largest_paths(:planned, 1) + state.largest_paths(:drilled, batch_size + 1)
  Needs {
    wells: state.footprint(),
    largest_request: for_listing(state) + paths.sorted().last_items(batch_size + 1).sum(),
  }
}

pub fn for_listing(state: State) -> Int { state.well_count() * listed_bytes }

fn Needs.spare(self, limit: Int) -> Int { limit / 100 * usable_percent - @wells - @largest_request }

pub fn Needs.are_met_by(self, limit: Int) -> Bool { @spare(limit) >= 0 }

pub fn Needs.least_limit(self) -> Int {
  claim @are_met_by(result)

  (@wells + @largest_request).ceil_div(usable_percent) * 100
}

// Growth stops a little early, so that a full server has room for caches and small requests.
pub fn Needs.may_become(self, after: Needs, limit: Int) -> Bool {
  claim if result and limit >= 0 and @are_met_by(limit) { after.are_met_by(limit) }

  after.spare(limit) >= min(@spare(limit), limit / 16)
}
