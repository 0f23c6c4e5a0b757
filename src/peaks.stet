// The worst moments of a run.
import ./sample { Sample }
import ./snapshot { Snapshot }

// `at` is the time since the command started.
pub data Peak { bytes: Int = 0, at: Duration = 0s }

// The three totals can peak at different moments, so each is tracked by itself.
pub type Peaks {
  pub readonly observed: Peak = Peak {},
  pub readonly strict: Peak = Peak {},
  pub readonly launch: Peak = Peak {},
  at_strict: Snapshot = Snapshot.of(Sample.new()),
  pub readonly worst: Snapshot = Snapshot.of(Sample.new()),  // At the launch peak.
}
  claim 0 <= @observed.bytes <= @strict.bytes <= @launch.bytes
  claim if @strict.bytes > 0 { @at_strict.sample.totals().strict == @strict.bytes }
  claim if @launch.bytes > 0 { @worst.sample.totals().launch == @launch.bytes }

pub fn Peaks.new() -> Peaks { Peaks {} }

pub fn Peak.raise(edit self, bytes: Int, at: Duration) {
  if bytes > @bytes { self = Peak { bytes, at } }
}

pub fn Peaks.record(edit self, sample: Sample, at: Duration) {
  claim @observed.bytes == max(old @observed.bytes, sample.totals().observed)
  claim @strict.bytes == max(old @strict.bytes, sample.totals().strict)
  claim @launch.bytes == max(old @launch.bytes, sample.totals().launch)

  // A peak has the time of the first sample that reached it, and that sample is kept.
  claim @observed.at == if @observed.bytes > old @observed.bytes { at } else { old @observed.at }
  claim if @strict.bytes > old @strict.bytes {
    @strict.at == at and identical(@at_strict.sample, sample)
  } else {
    @strict.at == old @strict.at and identical(@at_strict.sample, old @at_strict.sample)
  }

  claim if @launch.bytes > old @launch.bytes {
    @launch.at == at and identical(@worst.sample, sample)
  } else {
    @launch.at == old @launch.at and identical(@worst.sample, old @worst.sample)
  }

  totals = sample.totals()
  @at_strict.follow(sample, totals.strict > @strict.bytes)
  @worst.follow(sample, totals.launch > @launch.bytes)
  @observed.raise(totals.observed, at)
  @strict.raise(totals.strict, at)
  @launch.raise(totals.launch, at)
}

// The first sample at the strict peak, if that's above the limit and the worst moment doesn't show
// it. Shrinking what the worst moment has wouldn't be enough then.
pub fn Peaks.strict_moment(self, limit: Int) -> read Snapshot? {
  if @strict.bytes <= limit or @worst.sample.totals().strict == @strict.bytes { return none }
  @at_strict
}
