// The requests that change wells. Each returns only once its change is on disk.
import server/rules
import server/saved_state { Tx }
import ./budget { Needs }
import ./cache { Recent }
import ./footprint
import ./memory
import ./protocol { Upload }
import ./refusal { Refusal }
import ./reuse
import ./state { database, Converted, State, Well }
import ./survey { Row }
import ./tie_in

// Returns the new well's handle.
pub fn add_well(upload: Upload) -> Text {
  converted = convert(upload)
  change((state, tx) => {
    handle = tx.new_id()
    state.add(handle, converted)
    handle
  })
}

pub fn extend_well(handle: Str, rows: [Row], is_tied: Bool) {
  // Even with no new row, it makes a change. One that failed may still be in the log, and would
  // take these rows away at a restart. The store refuses every change until that's settled.
  claim if succeeds { saved_state.Database<State>.change returned _ }

  // The survey is converted outside the change, so that other writers don't wait for that. If one
  // of them changes this well meanwhile, it starts again from their version.
  loop {
    extension = Extension(database.state().well(handle), rows, is_tied)
    outcome = change_well(handle, state => extension.apply(edit state, handle))
    if outcome is not :lost_race { return }
  }
}

// A well, and the longer one that may take its place, if any row is new.
type Extension { earlier: Well, longer: Converted? }
  claim if @longer is some(converted) {
    @earlier.survey.rows.is_prefix_of(converted.well.survey.rows)
  }

fn Extension.new(earlier: Well, rows: [Row], is_tied: Bool) -> Extension {
  joined = tie_in.join(earlier.survey.value, rows, is_tied)
  if joined.rows.size == earlier.survey.rows.size { return Extension { earlier, longer: none } }
  longer = convert(Upload { name: earlier.name, kind: earlier.kind, survey: Frozen.of(joined) })
  Extension { earlier, longer }
}

fn Extension.apply(self, edit state: State, handle: Str) -> Outcome fails Refusal {
  // No saved row is changed or removed, whatever other writers have done meanwhile.
  claim if (old state).well(handle) returns was {
    state.well(handle) returns now and was.survey.rows.is_prefix_of(now.survey.rows)
  }

  // It's only saved onto the well that it was worked out from, so its tie-in is still the end.
  claim identical(state, old state) or ((old state).well(handle) returns was and was == @earlier)

  current = state.well(handle)
  match @longer {
    none if current.survey.continues(@earlier.survey.value) => :unchanged
    some(converted) if current == @earlier => {
      state.replace(handle, converted)
      :changed
    }
    else => :lost_race
  }
}

pub fn replace_well(handle: Str, upload: Upload) {
  converted = convert(upload)
  _ = change_well(handle, state => {
    state.replace(handle, converted)
    :changed
  })
}

pub fn remove_well(handle: Str) {
  _ = change_well(handle, state => {
    state.remove(handle)
    :changed
  })
}

type Outcome = changed | unchanged | lost_race

// Every change to a saved well goes through here. It retires the well's survey, which the cache may
// go on holding, and so is charged for. No answer depends on that.
fn change_well(
  handle: Str,
  apply: pure fn(edit State) -> Outcome fails Refusal uses nothing,
) -> Outcome {
  (earlier, outcome) = change((state, _) => {
    saved = state.well(handle).survey
    (saved, apply(edit state))
  })

  if outcome is :changed { Recent.charge_for(earlier) }
  outcome
}

fn convert(upload: Upload) -> Converted {
  memory.with_share_to_save(footprint.of_path(upload.survey.value), () => {
    conversion = reuse.convert(upload.name, upload.survey) else fail Refusal.busy
    Converted(upload.name, upload.kind, upload.survey, conversion.path.value)
  })
}

fn change<T: Copy + Owned>(
  apply: pure fn(edit State, edit Tx) -> T fails Refusal uses nothing,
) -> T {
  limit = memory.limit()
  database.change(rules.no_caller(), (state, tx) => {
    // No change saves a well whose envelope leaves out any of its survey.
    claim if (old state).is_valid() { state.is_valid() }

    // No change leaves wells that the server wouldn't start with.
    claim if succeeds and Needs(old state).are_met_by(limit) { Needs(state).are_met_by(limit) }

    needs = Needs(state)
    value = apply(edit state, edit tx)
    if not needs.may_become(Needs(state), limit) { fail Refusal.memory_full }
    value
  })
}
