// The part of a proposal that a measure counts. It's a path in its own right, so that a search
// needn't know what was left out.
import ./conversion { Conversion, capsules_of }
import ./measure { Measure }
import ./survey { Survey }
import ./well_path { Capsule, WellPath }

pub type Counted {
  pub readonly measure: Measure,
  pub readonly survey: Frozen<Survey>,
  pub readonly path: Frozen<WellPath>,
}
  claim @path.capsules == counted_capsules(@measure, @survey.value)

pub fn Counted.new(measure: Measure, whole: Conversion) -> Counted {
  require whole.path.capsules.any(capsule => measure.counts(capsule.chord))

  claim result.measure == measure and result.survey.value == whole.survey.value

  capsules = whole.path.capsules
  if capsules.all(capsule => measure.counts(capsule.chord)) {
    return Counted { measure, survey: whole.survey, path: whole.path }
  }

  chords = capsules.filter(capsule => measure.counts(capsule.chord)).map(capsule => capsule.chord)
  path = Frozen.of(WellPath(chords, whole.survey.uncertainty))
  Counted { measure, survey: whole.survey, path }
}

pub spec fn counted_capsules(measure: Measure, survey: Survey) -> [Capsule] {
  claim if measure is :clearance { result == capsules_of(survey) }
  claim if measure is :factor(from) {
    every capsule in capsules_of(survey) { result.has(capsule) == (capsule.chord.bottom > from) }
  }

  capsules_of(survey).filter(capsule => measure.counts(capsule.chord))
}

pub proof fn upper_capsules_are_kept(measure: Measure, upper: Survey, longer: Survey) {
  require longer.continues(upper)

  claim counted_capsules(measure, upper).is_prefix_of(counted_capsules(measure, longer))

  conversion.upper_capsules_are_kept(upper, longer)
}
