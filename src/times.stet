// A set of moments. Its spans are kept in order, so no work here grows with the size of one set
// times the size of another.
import ./dates { Dates }

pub type Times { pub readonly spans: List<Dates> = [] }
  claim are_in_order(@spans)

// Each ends before the next starts. Two that meet are joined, so a full year is one span.
spec fn are_in_order(spans: [Dates]) -> Bool {
  every i in 0..spans.size {
    every j in 0..i { is_before(spans[j], spans[i]) }
  }
}

pub fn Times.new() -> Times {
  claim every at: Moment { not result.has(at) }

  Times {}
}

// The dates may be in any order, and may overlap.
pub fn Times.of(take all: List<Dates>) -> Times {
  claim every at: Moment { result.has(at) == dates.covers(old all, at) }

  all.sort_by(each => each.starts_at)
  var spans = List<Dates>()
  spans.reserve_exact(all.size)
  for done, next in all {
    invariant every span in spans {
      every later in all[done..] { span.starts_at <= later.starts_at }
    }

    invariant every at: Moment { dates.covers(spans, at) == dates.covers(all[..done], at) }

    if edit spans.last() is some(last) and not is_before(last, next) {
      last = dates.spanning(last, next)
    } else {
      spans.push(next)
    }
  }

  Times { spans }
}

pub spec fn Times.has(self, at: Moment) -> Bool {
  any span in @spans { span.has(at) }
}

pub fn Times.is_empty(self) -> Bool { @spans.is_empty() }

// From the first start to the last end.
pub fn Times.extent(self) -> Dates? {
  claim every at: Moment {
    if @has(at) { result is some(whole) and whole.has(at) }
  }

  dates.spanning(try @spans.first(), try @spans.last())
}

// There's some time between the two.
fn is_before(first: Dates, second: Dates) -> Bool {
  first.ends_at is some(end) and end < second.starts_at
}

// The index of the first span that hasn't ended by this moment.
fn Times.next_from(self, at: Moment) -> Size {
  @spans.partition_point(span => not span.ends_after(at))
}

pub fn Times.add(edit self, other: Times) {
  claim every at: Moment { @has(at) == ((old self).has(at) or other.has(at)) }

  if @is_empty() { return @spans.extend(other.spans) }
  if other.spans is [only] { return @add_one(only) }
  start = other.spans.first()?.starts_at else return

  // The later spans are set aside, and put back between the new ones, so that none moves again and
  // again.
  later = @spans.split_off(@next_from(start))
  var done = 0
  for new in other.spans {
    end = done + later[done..].partition_point(span => not is_before(new, span))
    @spans.extend(later[done..end])
    done = end
    @add_one(new)
  }

  @spans.extend(later[done..])
}

fn Times.add_one(edit self, new: Dates) {
  claim every at: Moment { @has(at) == ((old self).has(at) or new.has(at)) }

  // The spans from `first` up to `end` overlap the new one, or meet it.
  first = @spans.partition_point(span => is_before(span, new))
  end = @spans.partition_point(span => not is_before(new, span))
  if first == end { return @spans.insert(first, new) }

  @spans[first] = dates.spanning(dates.spanning(new, @spans[first]), @spans[end - 1])
  @spans.remove_range(first + 1, end)
}

// Whether the start of these dates is in the set, and the part of them before that changes.
pub fn Times.first_stretch(self, times: Dates) -> (Bool, Dates) {
  claim result.1.is_first_part_of(times)
  claim every at: Moment {
    if result.1.has(at) { @has(at) == result.0 }
  }

  span = @spans.get(@next_from(times.starts_at)) else return (false, times)
  if times.starts_at < span.starts_at { return (false, times.until(span.starts_at)) }
  (true, times.until(span.ends_at))
}

pub fn Times.without(self, other: Times) -> Times {
  claim every at: Moment { result.has(at) == (@has(at) and not other.has(at)) }

  var spans = List<Dates>()
  for wanted in @spans { other.push_gaps(wanted, edit spans) }

  Times { spans }
}

// Adds the parts of these dates that aren't in the set to the list.
fn Times.push_gaps(self, wanted: Dates, edit gaps: List<Dates>) {
  proved require are_in_order(gaps), every gap in gaps { is_before(gap, wanted) }
  claim are_in_order(gaps) and every gap in gaps { is_before(gap, wanted) or gap.is_within(wanted) }
  claim every at: Moment {
    dates.covers(gaps, at) == (dates.covers(old gaps, at) or (wanted.has(at) and not @has(at)))
  }

  first = @next_from(wanted.starts_at)
  var rest = wanted
  for i in first..@spans.size {
    invariant rest.ends_at == wanted.ends_at and wanted.starts_at <= rest.starts_at
    invariant i == @spans.size or @spans[i].ends_after(rest.starts_at)
    invariant every passed in @spans[..i] { not passed.ends_after(rest.starts_at) }
    invariant every at: Moment {
      dates.covers(gaps, at)
        == (dates.covers(old gaps, at)
          or (wanted.starts_at <= at < rest.starts_at and not @has(at)))
    }

    invariant are_in_order(gaps) and every gap in gaps {
      is_before(gap, rest) and (is_before(gap, wanted) or gap.is_within(wanted))
    }

    span = @spans[i]
    if not rest.ends_after(span.starts_at) { break }
    if rest.starts_at < span.starts_at {
      gaps.push(Dates { starts_at: rest.starts_at, ends_at: span.starts_at })
    }

    end = span.ends_at else return
    if not rest.ends_after(end) { return }
    rest = Dates { starts_at: end, ends_at: rest.ends_at }
  }

  gaps.push(rest)
}

pub fn Times.shared_with(self, other: Times) -> Times {
  claim every at: Moment { result.has(at) == (@has(at) and other.has(at)) }

  var spans = List<Dates>()
  for wanted in @spans { other.within(wanted).push_to(edit spans) }

  Times { spans }
}

pub fn Times.overlaps(self, other: Times) -> Bool {
  var i = 0, j = 0
  while i < @spans.size and j < other.spans.size {
    if not @spans[i].ends_after(other.spans[j].starts_at) {
      i += 1
    } else if not other.spans[j].ends_after(@spans[i].starts_at) {
      j += 1
    } else {
      return true
    }
  }

  false
}

// The part of a set that's within some dates. It borrows the set's spans, so many can share them.
pub type Part { spans: [Dates], dates: Dates }
  claim are_in_order(@spans) and every span in @spans { span.overlaps(@dates) }

pub fn Times.within(self, range: Dates) -> Part {
  from self
  claim every at: Moment { result.has(at) == (@has(at) and range.has(at)) }

  later = @spans[@next_from(range.starts_at)..]
  Part {
    spans: later[..later.partition_point(span => range.ends_after(span.starts_at))],
    dates: range,
  }
}

pub spec fn Part.has(self, at: Moment) -> Bool { @dates.has(at) and dates.covers(@spans, at) }

pub fn Part.is_empty(self) -> Bool {
  claim if result {
    every at: Moment { not @has(at) }
  }

  @spans.is_empty()
}

pub fn Part.times(self) -> Times {
  claim every at: Moment { result.has(at) == @has(at) }

  var spans = List<Dates>()
  spans.reserve_exact(@spans.size)
  @push_to(edit spans)
  Times { spans }
}

fn Part.push_to(self, edit found: List<Dates>) {
  proved require are_in_order(found), every span in found { is_before(span, @dates) }
  claim are_in_order(found)
    and every span in found { is_before(span, @dates) or span.is_within(@dates) }
  claim every at: Moment {
    dates.covers(found, at) == (dates.covers(old found, at) or @has(at))
  }

  for done, span in @spans {
    invariant are_in_order(found) and every each in found {
      is_before(each, @dates)
        or (each.is_within(@dates) and any earlier in @spans[..done] { each.is_within(earlier) })
    }

    invariant every at: Moment {
      dates.covers(found, at)
        == (dates.covers(old found, at) or (@dates.has(at) and dates.covers(@spans[..done], at)))
    }

    found.push(span.shared_with(@dates) else panic("each span overlaps the dates"))
  }
}
