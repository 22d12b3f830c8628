// Stretches of time. Each includes its start and not its end, so one can begin as another ends.
import json { Json }

// Dates as people enter them. With no `ends_at`, they never end.
pub data Dates is Json { starts_at: Moment, ends_at: Moment? = none }
  where ends_at is not some(end) or starts_at < end, "has to end after it starts"

pub fn Dates.has(self, at: Moment) -> Bool { @starts_at <= at and @ends_after(at) }

pub fn Dates.ends_after(self, at: Moment) -> Bool { @ends_at is not some(end) or at < end }

pub fn Dates.overlaps(self, other: Dates) -> Bool {
  @ends_after(other.starts_at) and other.ends_after(@starts_at)
}

// The dates that hold just one moment.
pub fn instant(at: Moment) -> Dates {
  claim every other: Moment { result.has(other) == (other == at) }

  // The last moment that there is has no next one.
  next = at + 1us
  Dates { starts_at: at, ends_at: if next > at { next } else { none } }
}

pub fn covers(all: [Dates], at: Moment) -> Bool { all.any(dates => dates.has(at)) }

// No moment is in two of them.
pub spec fn are_apart(all: [Dates]) -> Bool {
  every i in 0..all.size {
    every j in 0..i { not all[i].overlaps(all[j]) }
  }
}

pub spec fn Dates.is_within(self, other: Dates) -> Bool {
  other.starts_at <= @starts_at
    and (other.ends_at is not some(limit) or (@ends_at is some(end) and end <= limit))
}

pub fn Dates.shared_with(self, other: Dates) -> Dates? {
  claim every at: Moment {
    (result is some(shared) and shared.has(at)) == (@has(at) and other.has(at))
  }

  if not @overlaps(other) { return none }
  ends_at = if @ends_at is some(end) and other.ends_after(end) {
    @ends_at
  } else {
    other.ends_at else @ends_at
  }

  Dates { starts_at: max(@starts_at, other.starts_at), ends_at }
}

// From the earlier start to the later end.
pub fn spanning(one: Dates, other: Dates) -> Dates {
  Dates {
    starts_at: min(one.starts_at, other.starts_at),
    ends_at: if one.ends_at is some(a) and other.ends_at is some(b) { max(a, b) } else { none },
  }
}

pub spec fn Dates.is_first_part_of(self, whole: Dates) -> Bool {
  @starts_at == whole.starts_at and @is_within(whole)
}

// The part of these dates that's before `end`. With none, that's all of them.
pub fn Dates.until(self, end: Moment?) -> Dates {
  require end is not some(at) or @starts_at < at

  if end is some(at) and @ends_after(at) {
    Dates { starts_at: @starts_at, ends_at: at }
  } else {
    self
  }
}

// What's left of these dates once their first part has ended.
pub fn Dates.after(self, first_part: Dates) -> Dates? {
  end = try first_part.ends_at
  if @ends_after(end) { Dates { starts_at: end, ends_at: @ends_at } } else { none }
}
