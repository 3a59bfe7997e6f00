// The parts of two paths that have already been compared, which a recheck can skip.
import ./well_path { WellPath, section_size }

// The number of capsules at the top of the proposal, and at the top of the neighbor.
pub data Settled { ours: Size, theirs: Size }

pub const nothing_settled = Settled { ours: 0, theirs: 0 }

// Whether all of this section of the proposal is in its settled part.
pub fn Settled.covers(self, proposal: WellPath, section: Size) -> Bool {
  proposal.section_end(section) <= @ours
}

// The neighbor's first section that hasn't been wholly compared with this one of the proposal.
pub fn Settled.first_new_section(
  self,
  proposal: WellPath,
  section: Size,
  neighbor: WellPath,
) -> Size {
  if not @covers(proposal, section) { return 0 }
  if @theirs >= neighbor.capsules.size { neighbor.sections.size } else { @theirs / section_size }
}
