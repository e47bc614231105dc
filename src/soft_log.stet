// The moments in a take when the actor was out of focus.

// Older moments are still counted, but aren't listed.
const max_listed = 40

// The first and the last millisecond that were soft.
pub data SoftMoment { first: Int, last: Int }

pub type SoftLog {
  pub readonly count: Int = 0,
  pub readonly total_ms: Int = 0,
  pub readonly latest: List<SoftMoment> = [],
}

pub fn SoftLog.new() -> SoftLog { SoftLog {} }

// Records one soft millisecond, which joins the latest moment if it comes straight after.
pub fn SoftLog.record(edit self, time: Int) {
  claim @total_ms == old @total_ms + 1
  claim @latest.last() is some(moment) and moment.last == time
  claim if (old @latest).last() is some(was) and was.last + 1 == time {
    @count == old @count and @latest.last()?.first == was.first
  } else {
    @count == old @count + 1 and @latest.last()?.first == time
  }

  @total_ms += 1
  if edit @latest.last() is some(moment) and moment.last < time and moment.last + 1 == time {
    moment.last = time
    return
  }

  @count += 1
  if @latest.size >= max_listed { _ = @latest.remove(0) }
  @latest.push(SoftMoment { first: time, last: time })
}
