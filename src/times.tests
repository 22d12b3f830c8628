import ./samples { day, days }

test "dates that meet or overlap become one span" {
  var booked = Times()
  booked.add([days(6, 7), days(0, 1), days(2, 3), days(9, 10)])
  booked.add([days(1, 2), days(5, 8)])
  expect booked.spans == [days(0, 3), days(5, 8), days(9, 10)]

  booked.add([Dates { starts_at: day(8) }])
  expect booked.spans == [days(0, 3), Dates { starts_at: day(5) }]
}

test "what's free is each gap between the spans" {
  var booked = Times()
  booked.add([days(2, 3), days(5, 8)])
  expect booked.free_in([Dates { starts_at: day(0) }])
    == [days(0, 2), days(3, 5), Dates { starts_at: day(8) }]
  expect booked.free_in([days(6, 9), days(2, 3), days(3, 5)]) == [days(8, 9), days(3, 5)]
}
