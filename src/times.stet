// A set of moments. Its spans are kept in order, so a question about some dates only looks at the
// spans that are near them, however many others there are.
import ./dates { Dates }

pub type Times { spans: List<Dates> = [] }
  // Each ends before the next starts. Two that meet are joined, so a full year is one span.
  claim every i in 0..@spans.size {
    every j in 0..i { is_before(@spans[j], @spans[i]) }
  }

pub fn Times.new() -> Times {
  claim every at: Moment { not result.has(at) }

  Times {}
}

pub spec fn Times.has(self, at: Moment) -> Bool {
  any span in @spans { span.has(at) }
}

// There's some time between the two.
fn is_before(first: Dates, second: Dates) -> Bool {
  first.ends_at is some(end) and end < second.starts_at
}

pub fn Times.add(edit self, times: [Dates]) {
  claim every at: Moment { @has(at) == ((old self).has(at) or dates.covers(times, at)) }

  // Working backward moves the fewest spans.
  for new in reverse times { @add_one(new) }
}

fn Times.add_one(edit self, new: Dates) {
  claim every at: Moment { @has(at) == ((old self).has(at) or new.has(at)) }

  // The spans from `first` up to `end` overlap the new one, or meet it.
  first = @spans.partition_point(span => is_before(span, new))
  end = @spans.partition_point(span => not is_before(new, span))
  if first == end { return @spans.insert(first, new) }

  @spans[first] = dates.spanning(dates.spanning(new, @spans[first]), @spans[end - 1])
  @spans.remove_range(first + 1, end)
}

// Whether the start of these dates is taken, and the part of them before that changes.
pub fn Times.first_stretch(self, times: Dates) -> (Bool, Dates) {
  claim result.1.is_first_part_of(times)
  claim every at: Moment {
    if result.1.has(at) { @has(at) == result.0 }
  }

  next = @spans.partition_point(span => not span.ends_after(times.starts_at))
  span = @spans.get(next) else return (false, times)
  if times.starts_at < span.starts_at { return (false, times.until(span.starts_at)) }
  (true, times.until(span.ends_at))
}

// The parts of these times that aren't taken.
pub fn Times.free_in(self, times: [Dates]) -> List<Dates> {
  claim every at: Moment {
    dates.covers(result, at) == (dates.covers(times, at) and not @has(at))
  }

  claim if dates.are_apart(times) { dates.are_apart(result) }

  var free = List<Dates>()
  for wanted in times { free.append(@gaps_in(wanted)) }

  free
}

fn Times.gaps_in(self, wanted: Dates) -> List<Dates> {
  claim every at: Moment {
    dates.covers(result, at) == (wanted.has(at) and not @has(at))
  }

  claim dates.are_apart(result)

  first = @spans.partition_point(span => not span.ends_after(wanted.starts_at))
  var gaps = List<Dates>(), rest = wanted
  for i in first..@spans.size {
    invariant rest.ends_at == wanted.ends_at and wanted.starts_at <= rest.starts_at
    invariant i == @spans.size or @spans[i].ends_after(rest.starts_at)
    invariant every passed in @spans[..i] { not passed.ends_after(rest.starts_at) }
    invariant every at: Moment {
      dates.covers(gaps, at) == (wanted.starts_at <= at < rest.starts_at and not @has(at))
    }

    span = @spans[i]
    if not rest.ends_after(span.starts_at) { break }
    if rest.starts_at < span.starts_at {
      gaps.push(Dates { starts_at: rest.starts_at, ends_at: span.starts_at })
    }

    end = span.ends_at else return gaps
    if not rest.ends_after(end) { return gaps }
    rest = Dates { starts_at: end, ends_at: rest.ends_at }
  }

  gaps.push(rest)
  gaps
}
