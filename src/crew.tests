test "results come in order, and scratch space is used again" {
  var crew = Crew.new(List<Int>())
  for round in 0..2 {
    results = crew.map(3, (number, edit seen) => {
      seen.push(number)
      (number * number, seen.size)
    })

    expect results == [(0, 3 * round + 1), (1, 3 * round + 2), (4, 3 * round + 3)]
  }
}

test "ranges cover every number once, unless a job gives up" {
  (count, jobs) = (each(1..20), each(1..6))
  var crew = Crew.new(0)
  numbers = crew.map_ranges(
    count,
    jobs,
    (first, end, edit _) => List.filled_by(end - first, at => first + at),
  )
  expect numbers == List.filled_by(count, at => at)
  expect crew.map_ranges(count, jobs, (_, end, edit _) => if end == count {
    none
  } else {
    [end].list()
  }) is none
}
