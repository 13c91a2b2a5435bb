import ./color { Color }
import ./row { Cell }

// A row of 8 spaces that takes 12 bytes, and 5 more for each color in it.
fn draft(colors: Int, error: Int) -> Draft {
  cells = List.filled_by(8, at => Cell.space(Color.basic(u8(min(at, colors - 1)))))
  Draft { row: Row.of(cells), error }
}

fn errors_within(budget: Int) -> List<Int> {
  var chosen: List<Draft> = [draft(1, 1000), draft(1, 1000)]
  improve(
    edit chosen,
    [
      Alternative { at: 0, draft: draft(2, 900) },
      Alternative { at: 0, draft: draft(3, 950) },
      Alternative { at: 1, draft: draft(3, 100) },
    ],
    budget,
  )

  chosen.map(each_draft => each_draft.error)
}

test "spare bytes go where they remove the most error" {
  expect errors_within(38) == [1000, 1000]
  expect errors_within(39) == [900, 1000]
  expect errors_within(44) == [1000, 100]
  expect errors_within(49) == [900, 100]
}

test "a worse draft isn't bought, however much is spare" {
  expect errors_within(1000) == [900, 100]
}

test "a row is swapped for one that's as close and shorter, but not for one that's less close" {
  var chosen: List<Draft> = [draft(3, 500), draft(3, 500)]
  trim(edit chosen, [[draft(2, 500), draft(4, 500)], [draft(1, 501), draft(1, 501)]], 8)
  expect chosen == [draft(2, 500), draft(3, 500)]
}

test "a row is swapped for a closer one of the same size, but not for a longer one" {
  var chosen: List<Draft> = [draft(3, 500), draft(3, 500)]
  trim(edit chosen, [[draft(3, 499), draft(4, 0)]], 8)
  expect chosen == [draft(3, 499), draft(3, 500)]
}
