// Divides the memory limit among the wells, the requests and the caches.
//
// The wells and the largest request come first. What they need is estimated from the saved wells
// alone, so it's the same after a restart. The rest of the usable memory is spare.
import ./cache { Allowance }
import ./footprint
import ./scan { batch_size }
import ./state { State }

// Of the limit. The runtime stops large requests at 75%, and the difference is for the rows that
// clients are sending, and the store's buffers.
const usable = Fraction { parts: 70, out_of: 100 }

// Of the limit. The wells stop growing while this much is spare, so that a full server still has
// some for caches and small requests.
const reserve = Fraction { parts: 1, out_of: 16 }

// Of what's spare. The rest lets more requests run at once.
const all_caches = Fraction { parts: 5, out_of: 8 }

// Of the caches' memory. There are three, but their entries take more than they're charged.
const each_cache = Fraction { parts: 1, out_of: 5 }

// One cache gets no more than this, however much memory there is.
pub const max_cache_bytes = 320_000_000

// Of a request's share. It may need this much more by the time that its turn comes.
const leeway = Fraction { parts: 1, out_of: 8 }

data Fraction { parts: Int, out_of: Int }

inline fn Fraction.times(self, bytes: Int) -> Int { bytes / @out_of * @parts }

// ## What's needed

pub data Needs { wells: Size, largest_request: Size }

pub fn Needs.new(state: State) -> Needs {
  // A check works on its proposal and a batch of drilled wells.
  paths = state.largest_paths(:planned, 1) + state.largest_paths(:drilled, batch_size + 1)
  Needs {
    wells: state.footprint(),
    largest_request: for_listing(state) + paths.sorted().last_items(batch_size + 1).sum(),
  }
}

pub fn for_listing(state: State) -> Size { footprint.of_listing(state.well_count()) }

pub fn for_path(state: State, handle: Str) -> Size {
  footprint.of_path(state.well(handle).survey.value)
}

pub fn for_check(state: State, handle: Str) -> Size {
  for_listing(state) + for_path(state, handle) + state.largest_paths(:drilled, batch_size).sum()
}

// ## What fits

fn Needs.spare(self, limit: Size) -> Int { usable.times(limit) - @wells - @largest_request }

// The same, but by the memory that's measured to be in use, in place of the wells' estimate.
pub fn Needs.free(self, limit: Size, in_use: Size) -> Int {
  usable.times(limit) - in_use - @largest_request
}

pub fn Needs.are_met_by(self, limit: Size) -> Bool { @spare(limit) >= 0 }

pub fn Needs.least_limit(self) -> Size {
  claim @are_met_by(result)

  (@wells + @largest_request).ceil_div(usable.parts) * usable.out_of
}

pub fn Needs.may_become(self, after: Needs, limit: Size) -> Bool {
  claim if result and @are_met_by(limit) { after.are_met_by(limit) }

  after.spare(limit) >= min(@spare(limit), reserve.times(limit))
}

pub fn fits_in_share(bytes: Size, share: Size) -> Bool { bytes <= share + leeway.times(share) }

// ## Who gets what's spare

fn Needs.for_caches(self, limit: Size) -> Size { all_caches.times(max(@spare(limit), 0)) }

// What the shares of all the running requests may add up to.
pub fn Needs.for_requests(self, limit: Size) -> Size {
  @largest_request + max(@spare(limit), 0) - @for_caches(limit)
}

// The caches only grow into memory that's free, and are emptied if there's too little.
pub fn Needs.for_each_cache(self, limit: Size, in_use: Size) -> Allowance {
  free = @free(limit, in_use)
  if free < 0 { return Allowance { total: 0, growth: 0 } }
  Allowance {
    total: min(each_cache.times(@for_caches(limit)), max_cache_bytes),
    growth: each_cache.times(free),
  }
}
