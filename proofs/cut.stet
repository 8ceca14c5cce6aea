// Why a term's cuts are the same if the amounts that are zero are left out, and what they leave.

part of cut

pub proof fn cuts_spread(term: Term, dues: [Int], cuts: [Int], rows: [Size], is_chosen: Bool) {
  require cuts.size == dues.size and are_ascending(rows, dues.size)
  require every i, due in dues {
    if any row in rows { row == i } { due > 0 } else { due == 0 and cuts[i] == 0 }
  }

  require is_right_cut(term, picked(dues, rows), picked(cuts, rows), is_chosen)
  claim is_right_cut(term, dues, cuts, is_chosen)
  claim dues.sum() == picked(dues, rows).sum() and cuts.sum() == picked(cuts, rows).sum()

  // The rows hold all that's due and all that's cut, so the term sees the same amounts either way.
  sum_is_picked(dues, rows)
  sum_is_picked(cuts, rows)
  prove every i, row in rows {
    picked(dues, rows)[i] == dues[row] and picked(cuts, rows)[i] == cuts[row]
  }

  if term.kind is not :limit_per_object { shares_spread(cuts.sum(), dues, cuts, rows) }
}

pub proof fn right_cut_leaves(
  term: Term,
  before: [Int],
  dues: [Int],
  cuts: [Int],
  after: [Int],
  is_chosen: Bool,
) {
  require before.size == dues.size == after.size and is_right_cut(term, dues, cuts, is_chosen)
  require every i, cents in after { cents == before[i] - cuts[i] }
  claim after == left_after(term, before, dues, is_chosen)
  claim after.sum() == before.sum() - cuts.sum()
}

pub proof fn deductible_lowers(term: Term, left: [Int], dues: [Int]) {
  require term.kind is :deductible and left.size == dues.size <= Size.max_items()
  require every due in dues { 0 <= due <= Int.max_value() }

  spec taken = min(dues.sum(), term.amount.units)

  claim left_after(term, left, dues, true).sum() == left.sum() - taken

  shares_add_up(taken, dues)
  spec cuts = exact_shares(taken, dues)
  prove every i, cents in left_after(term, left, dues, true) { cents == left[i] - cuts[i] }
}
