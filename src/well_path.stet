// The space that a well may occupy: a chain of capsules, with envelopes around runs of them.
import ./geometry { Bounds, Segment }
import ./uncertainty { Radius, Uncertainty }
import ./units { Depth }

// No point of a well's curve is further than this many millimeters from its chord.
pub const chord_error = 10

// The number of capsules in a section.
pub const section_size = 16

// A straight stand-in for the curve between two measured depths.
pub data Chord { segment: Segment, top: Depth, bottom: Depth }

pub data Capsule { chord: Chord, radius: Radius }

// A box around some chords, and the largest of their radii.
pub data Envelope { bounds: Bounds, radius: Radius }

pub type WellPath {
  pub readonly capsules: List<Capsule>,
  pub readonly sections: List<Envelope>,
  pub readonly envelope: Envelope,
}
  claim @capsules.size > 0 and @sections.size == @capsules.size.ceil_div(section_size)
  claim every i, capsule in @capsules { @sections[i / section_size].encloses(capsule) }
  claim every capsule in @capsules { @envelope.encloses(capsule) }

pub fn WellPath.new(chords: [Chord], uncertainty: Uncertainty) -> WellPath {
  require chords.size > 0

  // Each chord gets the uncertainty of its deeper end, which is its greatest.
  claim result.capsules.size == chords.size
  claim every i, capsule in result.capsules {
    capsule.chord == chords[i] and capsule.radius == uncertainty.radius_at(chords[i].bottom)
  }

  capsules = chords.map(chord => Capsule { chord, radius: uncertainty.radius_at(chord.bottom) })
  var sections = List<Envelope>(), envelope = capsules[0].envelope()
  for i, capsule in capsules {
    invariant sections.size == i.ceil_div(section_size)
    invariant every done in 0..i { sections[done / section_size].encloses(capsules[done]) }
    invariant every done in 0..i { envelope.encloses(capsules[done]) }

    if i % section_size == 0 { sections.push(capsule.envelope()) }
    sections[i / section_size].include(capsule)
    envelope.include(capsule)
  }

  WellPath { capsules, sections, envelope }
}

// The index after that of the section's last capsule.
pub fn WellPath.section_end(self, section: Size) -> Size {
  min((section + 1) * section_size, @capsules.size)
}

pub fn Capsule.envelope(self) -> Envelope {
  Envelope { bounds: @chord.segment.bounds(), radius: @radius }
}

fn Envelope.include(edit self, capsule: Capsule) {
  @bounds = @bounds.joined(capsule.chord.segment.bounds())
  @radius = max(@radius, capsule.radius)
}

pub spec fn Envelope.encloses(self, capsule: Capsule) -> Bool {
  @bounds.contains(capsule.chord.segment.bounds()) and capsule.radius <= @radius
}
