import ./times { Times }

fn second(n: Int) -> Moment { Moment.epoch() + 1s * n }

// All the dates that start and end within four seconds, or never end.
fn small_dates() -> List<Dates> {
  var all = List<Dates>()
  for start in 0..4 {
    all.push(Dates { starts_at: second(start) })
    for end in start + 1..=4 {
      all.push(Dates { starts_at: second(start), ends_at: second(end) })
    }
  }

  all
}

test "dates include their start and not their end" {
  dates = Dates { starts_at: second(1), ends_at: second(2) }
  expect dates.has(second(1)) and dates.has(second(2) - 1us)
  expect not dates.has(second(1) - 1us) and not dates.has(second(2))
  expect instant(second(1)).has(second(1)) and not instant(second(1)).has(second(1) + 1us)
}

test "intersecting and subtracting keep each right moment exactly once" {
  for one in small_dates() {
    for a in small_dates() {
      for b in small_dates().filter(other => not other.overlaps(a)) {
        (first, booked) = (Times.of([one]), Times.of([a, b]))
        for at in List.filled_by(7, n => second(n - 1)) {
          is_in_others = a.has(at) or b.has(at)
          expect first.shared_with(booked).spans.count(dates => dates.has(at))
            == if one.has(at) and is_in_others { 1 } else { 0 }
          expect first.without(booked).spans.count(dates => dates.has(at))
            == if one.has(at) and not is_in_others { 1 } else { 0 }
        }
      }
    }
  }
}
