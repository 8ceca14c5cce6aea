// Works out how much one term takes from each of the amounts that are due in its scope.

part proofs/cut

import ./money {
  Amount, are_ascending, exact_shares, is_shared_out, picked, share_pro_rata, shares_add_up,
  shares_spread, sum_is_picked,
}
import ./policy { Term }

// True if the term took what it should from these amounts, in cents. A deductible may be left out.
pub spec fn is_right_cut(term: Term, dues: [Int], cuts: [Int], is_chosen: Bool) -> Bool {
  amount = term.amount.units
  cuts.size == dues.size and match term.kind {
    :deductible => is_shared_out(if is_chosen { min(dues.sum(), amount) } else { 0 }, dues, cuts)
    :limit | :yearly_limit => is_shared_out(max(dues.sum() - amount, 0), dues, cuts)
    :limit_per_object => every i, due in dues { cuts[i] == max(due - amount, 0) }
  }
}

// The cents that one term leaves of `left`, of which `dues` are those in its scope.
pub spec fn left_after(term: Term, left: [Int], dues: [Int], is_chosen: Bool) -> [Int] {
  opaque

  claim result.size == left.size

  amount = term.amount.units
  cuts = match term.kind {
    :deductible => exact_shares(if is_chosen { min(dues.sum(), amount) } else { 0 }, dues)
    :limit | :yearly_limit => exact_shares(max(dues.sum() - amount, 0), dues)
    :limit_per_object => dues.map(due => max(due - amount, 0))
  }

  range_list(0, left.size).map(i => left[i] - (cuts.get(i) else 0))
}

// Returns how much the term takes from each of the amounts that are due.
pub fn cuts_by(term: Term, dues: [Amount], is_chosen: Bool) -> List<Amount> {
  proved require dues.sum(due => due.units) <= Int.max_value() and dues.all(due => due > 0)
  claim result.size == dues.size and every i, due in dues { result[i] <= due }
  claim result.sum(cut => cut.units) <= dues.sum(due => due.units)
  claim is_right_cut(term, dues.map(due => due.units), result.map(cut => cut.units), is_chosen)

  match term.kind {
    :deductible => share_pro_rata(if is_chosen { min(dues.sum(), term.amount) } else { 0 }, dues)
    :limit | :yearly_limit => share_pro_rata(excess(dues.sum(), term.amount), dues)
    :limit_per_object => dues.map(due => excess(due, term.amount))
  }
}

fn excess(due: Amount, limit: Amount) -> Amount {
  if due > limit { due - limit } else { 0 }
}
