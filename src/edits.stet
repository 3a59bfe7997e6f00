// The requests that change wells. Each returns only once its change is on disk.
import server/rules
import server/saved_state { Tx }
import ./budget { Needs }
import ./cache { Recent }
import ./footprint
import ./memory
import ./protocol { Upload }
import ./refusal { Refusal }
import ./reuse
import ./state { database, Converted, State, Well }
import ./survey { Row }
import ./tie_in

// Returns the new well's handle.
pub fn add_well(upload: Upload) -> Text {
  converted = convert(upload)
  change((state, tx) => {
    handle = tx.new_id()
    state.add(handle, converted)
    handle
  })
}

pub fn extend_well(handle: Str, rows: [Row], is_tied: Bool) {
  claim if succeeds { saved_state.Database<State>.change returned _ }

  // The survey is converted outside the change, so that other writers don't wait for that. If one
  // of them changes this well meanwhile, it starts again from their version.
  loop {
    earlier = database.state().well(handle)
    longer = tie_in.join(earlier.survey.value, rows, is_tied)
    if longer.rows.size == earlier.survey.rows.size {
      // There's nothing to save, but a change that failed may still be in the log, and would take
      // these rows away at a restart. The store refuses even an empty change until that's settled.
      if change((state, _) => state.well(handle).survey.continues(longer)) { return }
      continue
    }

    converted =
      convert(Upload { name: earlier.name, kind: earlier.kind, survey: Frozen.of(longer) })
    extension = Extension { earlier, converted }
    was_saved = change((state, _) => extension.apply(edit state, handle))
    if was_saved { return Recent.charge_for(earlier.survey) }
  }
}

// A well, and the longer one that may take its place.
type Extension { earlier: Well, converted: Converted }
  claim @earlier.survey.rows.is_prefix_of(@converted.well.survey.rows)

// Returns false if the well has changed since it was read.
fn Extension.apply(self, edit state: State, handle: Str) -> Bool fails Refusal {
  // No saved row is changed or removed, whatever other writers have done meanwhile.
  claim if (old state).well(handle) returns was {
    state.well(handle) returns now and was.survey.rows.is_prefix_of(now.survey.rows)
  }

  // It's only saved onto the well that it was worked out from, so its tie-in is still the end.
  claim identical(state, old state) or ((old state).well(handle) returns was and was == @earlier)

  if state.well(handle) != @earlier { return false }
  state.replace(handle, @converted)
  true
}

pub fn replace_well(handle: Str, upload: Upload) {
  converted = convert(upload)
  supersede(handle, state => state.replace(handle, converted))
}

pub fn remove_well(handle: Str) { supersede(handle, state => state.remove(handle)) }

// Makes a change that does away with a well's survey.
fn supersede(handle: Str, apply: pure fn(edit State) fails Refusal uses nothing) {
  retired = change((state, _) => {
    earlier = state.well(handle)
    apply(edit state)
    earlier.survey
  })

  Recent.charge_for(retired)
}

fn convert(upload: Upload) -> Converted {
  memory.with_share_to_save(footprint.of_path(upload.survey.value), () => {
    conversion = reuse.convert(upload.name, upload.survey) else fail Refusal.busy
    Converted(upload.name, upload.kind, upload.survey, conversion.path.value)
  })
}

fn change<T: Copy + Owned>(
  apply: pure fn(edit State, edit Tx) -> T fails Refusal uses nothing,
) -> T {
  limit = memory.limit()
  database.change(rules.no_caller(), (state, tx) => {
    // No change saves a well whose envelope leaves out any of its survey.
    claim if (old state).is_valid() { state.is_valid() }

    // No change leaves wells that the server wouldn't start with.
    claim if succeeds and Needs(old state).are_met_by(limit) { Needs(state).are_met_by(limit) }

    needs = Needs(state)
    outcome = apply(edit state, edit tx)
    if not needs.may_become(Needs(state), limit) { fail Refusal.memory_full }
    outcome
  })
}
