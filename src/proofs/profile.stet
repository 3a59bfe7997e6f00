part of profile

spec fn Low.may_replace(
  self,
  earlier: Int,
  measure: Measure,
  ours: Capsule,
  neighbor: WellPath,
) -> Bool {
  @theirs < neighbor.capsules.size
    and @score <= earlier
    and (@score == earlier or @score == measure.between(ours, neighbor.capsules[@theirs]))
}

spec fn holds_in_section(
  least: Int,
  measure: Measure,
  ours: Capsule,
  neighbor: WellPath,
  section: Int,
) -> Bool {
  every j, theirs in neighbor.capsules {
    if j / section_size == section { measure.between(ours, theirs) >= least }
  }
}

proof fn floor_holds_in_section(
  measure: Measure,
  ours: Capsule,
  envelope: Envelope,
  neighbor: WellPath,
  section: Size,
) {
  require envelope.encloses(ours), section < neighbor.sections.size

  spec floor = measure.envelope_floor(envelope, neighbor.sections[section])

  claim every j, theirs in neighbor.capsules {
    if j / section_size == section { measure.between(ours, theirs) >= floor }
  } by {
    if j / section_size == section {
      measure.floor_holds(envelope, neighbor.sections[section], ours, theirs)
    }
  }
}

// Each of the neighbor's capsules was settled, or is in a section that was searched or ruled out.
proof fn nothing_is_lower(
  measure: Measure,
  ours: Capsule,
  envelope: Envelope,
  neighbor: WellPath,
  settled_count: Size,
  first_new: Size,
  nearby: [Size],
  limit: Int,
  start: Int,
  low: Low,
) {
  require envelope.encloses(ours), settled_count <= neighbor.capsules.size
  require min(first_new * section_size, neighbor.capsules.size) <= settled_count
  require is_least(start, measure, ours, neighbor.capsules[..settled_count], limit)
  require low.may_replace(start, measure, ours, neighbor)
  require every section in nearby {
    holds_in_section(low.score, measure, ours, neighbor, section)
  }

  require every section in first_new..neighbor.sections.size {
    nearby.has(section) or measure.envelope_floor(envelope, neighbor.sections[section]) >= limit
  }

  claim is_least(low.score, measure, ours, neighbor.capsules, limit)

  prove every j, theirs in neighbor.capsules { measure.between(ours, theirs) >= low.score } by {
    measure.floor_holds(envelope, neighbor.sections[j / section_size], ours, theirs)
  }
}
