import tasks

test "a pair waits until neither burn is in a period, though one may lie between them" {
  periods = Periods([Period { from: 150, to: 160 }, Period { from: 100, to: 120 }])
  expect earliest_start(periods, 90, 200, 40) == 90
  expect earliest_start(periods, 60, 200, 40) == 81
  expect earliest_start(periods, 100, 200, 10) == 121
  expect earliest_start(periods, 120, 200, 35) == 126
  expect earliest_start(periods, 120, 125, 35) is none
  expect earliest_start(Periods([]), 5, 5, 35) == 5
}

test "a period may lie inside another, overlap it or touch it" {
  spans = [(150, 160), (100, 200), (201, 201), (190, 199), (203, 210), (205, 220)]
  periods = Periods(spans.map(((from, to)) => Period { from, to }))
  expect earliest_start(periods, 100, 300, 0) == 202
  expect earliest_start(periods, 100, 300, 1) == 221
  expect not periods.are_over(219) and periods.are_over(220)
}

// A century's worth. Reading through the list for each question would take many minutes.
test "every one of half a million periods is found quickly, in whatever order they came" {
  count = 500_000
  stride = each(1, count - 1, 7919)  // rising, falling and scattered
  periods = Periods(List.filled_by(count, index => {
    from = 6000 * (index * stride % count)
    Period { from, to: from + 999 }
  }))

  are_found = tasks.isolated(limits: tasks.Limits { cpu: :total(20s) }, () => {
    for index in 0..count {
      at = 6000 * index + 500
      if periods.are_over(at) or earliest_start(periods, at, at + 3000, 2700) != at + 500 {
        return false
      }
    }

    true
  })

  expect are_found
}
