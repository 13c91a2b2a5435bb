// Shares a budget out among the rows, given several drafts of each.
import ./row { Row }

// One way to draw a row, and how unlike the picture it is.
pub data Draft { row: Row, error: Int }

pub fn Draft.size(self) -> Size { @row.text.size }

pub fn total_size(drafts: [Draft]) -> Int {
  claim result == size_of(drafts)

  drafts.sum(draft => draft.size())
}

pub spec fn size_of(drafts: [Draft]) -> Int { drafts.sum(draft => draft.row.text.size) }

pub spec fn has_shape(drafts: [Draft], width: Int, rows: Int) -> Bool {
  drafts.size == rows and every draft in drafts { draft.row.width == width }
}

// Another draft of the row at `at`.
pub data Alternative { at: Size, draft: Draft }

// Spends what's left of the budget on better drafts, beginning with those that remove the most
// error for each extra byte.
pub fn improve(edit chosen: List<Draft>, take alternatives: List<Alternative>, budget: Int) {
  proved require size_of(chosen) <= budget
  proved require every other in alternatives {
    other.at < chosen.size and other.draft.row.width == chosen[other.at].row.width
  }

  claim size_of(chosen) <= budget
  claim chosen.size == old chosen.size
  claim every at in 0..chosen.size {
    chosen[at].row.width == (old chosen)[at].row.width
      and chosen[at].error <= (old chosen)[at].error
  }

  alternatives.sort_by(other => -gain_per_byte(chosen[other.at], other.draft))
  var spare = budget - total_size(chosen)
  for other in alternatives {
    extra = other.draft.size() - chosen[other.at].size()
    if other.draft.error < chosen[other.at].error and extra <= spare {
      chosen[other.at] = other.draft
      spare -= extra
    }
  }
}

fn gain_per_byte(current: Draft, other: Draft) -> F64 {
  extra = other.size() - current.size()
  if extra <= 0 { F64.infinity() } else { F64(current.error - other.error) / F64(extra) }
}

// Whether another draft is as close in fewer bytes, or is closer in no more.
pub spec fn is_wasteful(draft: Draft, other: Draft) -> Bool {
  (other.error <= draft.error and other.row.text.size < draft.row.text.size)
    or (other.error < draft.error and other.row.text.size <= draft.row.text.size)
}

// Swaps each row for any draft of it that's a better buy. Each of `tried` has every row.
pub fn trim(edit chosen: List<Draft>, tried: [List<Draft>], width: Int) {
  proved require has_shape(chosen, width, chosen.size)
  proved require every drafts in tried { has_shape(drafts, width, chosen.size) }
  claim has_shape(chosen, width, old chosen.size) and size_of(chosen) <= size_of(old chosen)
  claim every at in 0..chosen.size { chosen[at].error <= (old chosen)[at].error }
  claim every drafts in tried {
    every at in 0..chosen.size { not is_wasteful(chosen[at], drafts[at]) }
  }

  for drafts in tried {
    for at, other in drafts {
      if other.size() > chosen[at].size() or other.error > chosen[at].error { continue }
      if other.size() < chosen[at].size() or other.error < chosen[at].error { chosen[at] = other }
    }
  }
}
