import ./budget { Needs, for_listing }
import ./samples { Sketch, convert }
import ./scan { batch_size }

type Slot = Int where 0 <= it < 9
type Changes = List<(Slot, Kind, Sketch?)> where it.size <= 20

// Tries each well as the proposal, with the largest of its neighbors.
fn plain_needs(state: State) -> Needs {
  var needs = Needs { wells: 0, largest_request: 0 }
  for (handle, well) in state.all_wells() {
    theirs = state.neighbors_of(handle).map(other => footprint.of_path(other.survey.value))
    paths = footprint.of_path(well.survey.value) + theirs.sorted().last_items(batch_size).sum()
    needs.wells += footprint.of_well(well.survey.value)
    needs.largest_request = max(needs.largest_request, for_listing(state) + paths)
  }

  needs
}

test "the needs are those of the wells that are saved now" (changes: Changes) {
  var state = State {}
  for (slot, kind, sketch) in changes {
    handle = "{slot}"
    is_saved = state.all_wells().any(entry => entry.0 == handle)
    if sketch is some(drawn) {
      survey = drawn.survey()
      well = Converted(handle, kind, Frozen.of(survey), convert(survey))
      if is_saved { state.replace(handle, well) } else { state.add(handle, well) }
    } else if is_saved {
      // However short of memory the server is, a client can free some.
      before = Needs(state)
      state.remove(handle)
      expect before.may_become(Needs(state), limit: 0)
    }

    expect Needs(state) == plain_needs(state)
  }
}
