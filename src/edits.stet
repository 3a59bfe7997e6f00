// The requests that change wells. Each returns only once its change is on disk.
import server/rules
import server/saved_state { Tx }
import ./protocol { Upload }
import ./refusal { Refusal }
import ./state { database, State, Well }

// Returns the new well's handle.
pub fn add(upload: Upload) -> Text {
  well = Well { name: upload.name, kind: upload.kind, survey: upload.survey }
  change((state, tx) => {
    handle = tx.new_id()
    state.add(handle, well)
    handle
  })
}

type Outcome<T: Copy + Owned> = saved(T) | refused(Refusal)

// The store can't pass on a Refusal, so this carries one out in the result.
fn change<T: Copy + Owned>(
  apply: pure fn(edit State, edit Tx) -> T fails Refusal uses nothing,
) -> T {
  outcome = database.change(rules.no_caller(), (state, tx) => {
    Outcome<T>.saved(apply(edit state, edit tx)) catch refusal {
      tx.rollback()
      Outcome<T>.refused(refusal)
    }
  })

  match outcome {
    :saved(value) => value
    :refused(refusal) => fail refusal
  }
}
