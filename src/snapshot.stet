// One of a run's peaks, with the first sample that reached it, which is kept for the reports.
import ./ranking { Reservations }
import ./sample { Sample }

// `at` is the time since the command started.
pub data Peak { bytes: Int = 0, at: Duration = 0s }

pub type Snapshot {
  pub readonly bytes: Int,
  pub readonly at: Duration,
  pub readonly sample: Sample,
  pub readonly reservations: Reservations,  // With the most that each has used since.
}
  claim @reservations.are_those_of(@sample)

pub fn Snapshot.new() -> Snapshot {
  claim result.bytes == 0 and result.at == 0s

  Snapshot.of(Sample.new(), 0, 0s)
}

fn Snapshot.of(take sample: Sample, bytes: Int, at: Duration) -> Snapshot {
  Snapshot { bytes, at, reservations: Reservations.of(sample), sample }
}

pub fn Snapshot.peak(self) -> Peak { Peak { bytes: @bytes, at: @at } }

// Call this with every sample. `bytes` is its total, of whichever kind this is the peak of.
pub fn Snapshot.record(edit self, sample: Sample, bytes: Int, at: Duration) {
  claim if bytes > old @bytes {
    @bytes == bytes and @at == at and identical(@sample, sample)
  } else {
    @bytes == old @bytes and @at == old @at and identical(@sample, old @sample)
  }

  if bytes > @bytes {
    self = Snapshot.of(sample, bytes, at)
  } else {
    @reservations.note_use(sample)
  }
}
