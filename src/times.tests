import random
import ./samples { day, days }

test "dates that meet or overlap become one span" {
  var times = Times.of([days(6, 7), days(0, 1), days(2, 3), days(9, 10)])
  times.add(Times.of([days(1, 2), days(5, 8)]))
  expect times.spans == [days(0, 3), days(5, 8), days(9, 10)]

  times.add(Times.of([Dates { starts_at: day(8) }]))
  expect times.spans == [days(0, 3), Dates { starts_at: day(5) }]
}

test "what's free is each gap between the spans" {
  times = Times.of([days(2, 3), days(5, 8)])
  expect Times.of([Dates { starts_at: day(0) }]).without(times).spans
    == [days(0, 2), days(3, 5), Dates { starts_at: day(8) }]
  expect Times.of([days(6, 9), days(2, 3), days(3, 5)]).without(times).spans
    == [days(3, 5), days(8, 9)]
}

// All the dates that start and end within four days, or never end.
fn small_dates() -> List<Dates> {
  var all = List<Dates>()
  for start in 0..4 {
    all.push(Dates { starts_at: day(start) })
    for end in start + 1..=4 { all.push(days(start, end)) }
  }

  all
}

test "intersecting and subtracting keep each right moment exactly once" {
  for one in small_dates() {
    for a in small_dates() {
      for b in small_dates().filter(other => not other.overlaps(a)) {
        (first, others) = (Times.of([one]), Times.of([a, b]))
        for at in List.filled_by(7, n => day(n - 1)) {
          is_in_others = a.has(at) or b.has(at)
          expect first.shared_with(others).spans.count(span => span.has(at))
            == if one.has(at) and is_in_others { 1 } else { 0 }
          expect first.without(others).spans.count(span => span.has(at))
            == if one.has(at) and not is_in_others { 1 } else { 0 }
        }
      }
    }
  }
}

// These start in the first 40 days, and may overlap.
fn random_dates(edit rng: random.Rng) -> List<Dates> {
  List.filled_by(rng.below(12), _ => {
    first = rng.below(40)
    if rng.below(30) == 0 { return Dates { starts_at: day(first) } }
    days(first, first + 1 + rng.below(4))
  })
}

// The longest runs of days that pass the test. Nothing changes after day 50.
fn runs(is_in: fn(Moment) -> Bool) -> List<Dates> {
  var found = List<Dates>(), first = 0
  for n in 0..=50 {
    if is_in(day(n)) { continue }
    if first < n { found.push(days(first, n)) }
    first = n + 1
  }

  if first <= 50 { found.push(Dates { starts_at: day(first) }) }
  found
}

test "sets of times combine as their days do" (seed: u64) {
  var rng = random.new(seed)
  (a, b) = (random_dates(edit rng), random_dates(edit rng))
  (one, other) = (Times.of(a), Times.of(b))
  both = runs(at => dates.covers(a, at) and dates.covers(b, at))
  expect one.shared_with(other).spans == both
  expect one.overlaps(other) == not both.is_empty()
  expect one.without(other).spans == runs(at => dates.covers(a, at) and not dates.covers(b, at))

  for range in b {
    part = one.within(range)
    inside = runs(at => dates.covers(a, at) and range.has(at))
    expect part.times().spans == inside and part.is_empty() == inside.is_empty()
  }

  var either = copy one
  either.add(other)
  expect either.spans == runs(at => dates.covers(a + b, at))
}
