test "results come in order, and scratch space is used again" {
  results = map(3, List<Int>(), (number, edit seen) => {
    seen.push(number)
    (number * number, seen.size)
  })

  expect results == [(0, 1), (1, 2), (4, 3)]
}

test "ranges cover every number once, unless a job gives up" {
  (count, jobs) = (each(1..20), each(1..6))
  numbers = map_ranges(
    count,
    jobs,
    0,
    (first, end, edit _) => List.filled_by(end - first, at => first + at),
  )
  expect numbers == List.filled_by(count, at => at)
  expect map_ranges(count, jobs, 0, (_, end, edit _) => if end == count {
    none
  } else {
    [end].list()
  }) is none
}
