import ./counted { Counted }
import ./samples { survey_at }

type Neighbor = a | b | c | d
type Amount = Int where 0 <= it <= 4000
type Step = keep(Neighbor) | charge(Amount) | resize(Amount)

// A floor, or with no neighbor, a retired survey.
data Item { neighbor: Neighbor?, bytes: Int }

fn pair_with(neighbor: Neighbor) -> Pair {
  Pair { proposal: "plan", neighbor: neighbor.name, measure: :clearance }
}

test "a floor is dropped just when it doesn't fit with the floors and retired surveys since" (
  first_limit: Amount,
  steps: List<Step>,
) {
  well = Conversion(Frozen.of(survey_at(0, 0, [(1, 0, 0)])))
  floor = Floor(Counted(:clearance, well), well)
  var floors = Floors { newer: Lru.new(max_entries, first_limit) }
  var items = List<Item>(), limit = first_limit
  for step in steps {
    match step {
      :keep(neighbor) => {
        floors.keep(pair_with(neighbor), floor)
        items.retain(item => item.neighbor != neighbor)
        items.push(Item { neighbor, bytes: 512 })
      }
      :charge(bytes) => {
        floors.charge(bytes)
        items.push(Item { neighbor: none, bytes })
      }
      :resize(bytes) => {
        floors.resize(bytes)
        limit = bytes
      }
    }

    while items.sum(item => item.bytes) > limit { items.remove(0) }
    for neighbor in Neighbor.all {
      expect (floors.get(pair_with(neighbor)) is not none)
        == items.any(item => item.neighbor == neighbor)
    }
  }
}
