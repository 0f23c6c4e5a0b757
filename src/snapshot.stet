// The sample at one of a run's peaks, kept for the reports.
import ./ranking { Reservations }
import ./sample { Sample }

pub type Snapshot {
  pub readonly sample: Sample,
  pub readonly reservations: Reservations,  // With the most that each has used since.
}
  claim @reservations.are_those_of(@sample)

pub fn Snapshot.of(take sample: Sample) -> Snapshot {
  Snapshot { reservations: Reservations.of(sample), sample }
}

// Call this with every sample. `is_new_peak` is whether it's higher than all before it.
pub fn Snapshot.follow(edit self, sample: Sample, is_new_peak: Bool) {
  claim identical(@sample, if is_new_peak { sample } else { old @sample })

  if is_new_peak { self = Snapshot.of(sample) } else { @reservations.note_use(sample) }
}
