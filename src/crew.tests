test "results come in order, and scratch space is used again" {
  var crew = Crew.new(List<Int>())
  for round in 0..2 {
    results = crew.map(3, (number, edit seen) => {
      seen.push(number)
      (number * number, seen.size)
    })

    expect results == [(0, 3 * round + 1), (1, 3 * round + 2), (4, 3 * round + 3)]
  }
}
