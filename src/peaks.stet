// The worst moments of a run.
import ./sample { Sample }
import ./snapshot { Peak, Snapshot }

// The three totals can peak at different moments, so each is tracked by itself.
pub type Peaks {
  pub readonly observed: Peak = Peak {},
  pub readonly strict: Snapshot = Snapshot.new(),
  pub readonly launch: Snapshot = Snapshot.new(),  // This is the worst moment.
}
  claim 0 <= @observed.bytes <= @strict.bytes <= @launch.bytes
  claim if @strict.bytes > 0 { @strict.sample.totals().strict == @strict.bytes }
  claim if @launch.bytes > 0 { @launch.sample.totals().launch == @launch.bytes }

pub fn Peaks.new() -> Peaks { Peaks {} }

pub fn Peaks.record(edit self, sample: Sample, at: Duration) {
  claim @observed.bytes == max(old @observed.bytes, sample.totals().observed)
  claim @strict.bytes == max(old @strict.bytes, sample.totals().strict)
  claim @launch.bytes == max(old @launch.bytes, sample.totals().launch)

  // A peak has the time of the first sample that reached it, and that sample is kept.
  claim @observed.at == if @observed.bytes > old @observed.bytes { at } else { old @observed.at }
  claim if @strict.bytes > old @strict.bytes {
    @strict.at == at and identical(@strict.sample, sample)
  } else {
    @strict.at == old @strict.at and identical(@strict.sample, old @strict.sample)
  }

  claim if @launch.bytes > old @launch.bytes {
    @launch.at == at and identical(@launch.sample, sample)
  } else {
    @launch.at == old @launch.at and identical(@launch.sample, old @launch.sample)
  }

  totals = sample.totals()
  if totals.observed > @observed.bytes { @observed = Peak { bytes: totals.observed, at } }
  @strict.record(sample, totals.strict, at)
  @launch.record(sample, totals.launch, at)
}

// The first sample at the strict peak, if that's above the limit and the worst moment doesn't show
// it. Shrinking what the worst moment has wouldn't be enough then.
pub fn Peaks.strict_moment(self, limit: Int) -> read Snapshot? {
  if @strict.bytes <= limit or @launch.sample.totals().strict == @strict.bytes { return none }
  @strict
}
