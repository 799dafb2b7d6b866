import tasks

// A century's worth. Reading through the list for each question would take many minutes.
test "every one of half a million periods is found quickly, in whatever order they came" {
  count = 500_000
  stride = each(1, count - 1, 7919)  // rising, falling and scattered
  periods = Periods(List.filled_by(count, index => {
    from = 6000 * (index * stride % count)
    Period { from, to: from + 999 }
  }))

  are_found = tasks.isolated(limits: tasks.Limits { cpu: :total(20s) }, () => {
    for index in 0..count {
      at = 6000 * index + 500
      if periods.are_over(at) or earliest_start(periods, at, at + 3000, 2700) != at + 500 {
        return false
      }
    }

    true
  })

  expect are_found
}
