// Why sums and shares come out the same if the amounts that are zero are left out.

part of money

// True if the rows are in order, with no repeats, and are all in a list of that size.
pub spec fn are_ascending(rows: [Size], size: Int) -> Bool {
  every j, row in rows {
    row < size and every i in 0..j { rows[i] < row }
  }
}

// The amounts in those rows.
pub spec fn picked(cents: [Int], rows: [Size]) -> [Int] { rows.map(row => cents.get(row) else 0) }

pub proof fn sum_is_picked(cents: [Int], rows: [Size]) {
  require are_ascending(rows, cents.size)
  require every i, amount in cents {
    amount == 0 or any row in rows { row == i }
  }

  claim cents.sum() == picked(cents, rows).sum()
  decreases rows.size

  if rows.last() is some(last) {
    spec others = rows[..rows.size - 1]
    sum_is_picked(cents[..last], others)
    prove picked(cents, rows) == picked(cents[..last], others) + [cents[last]]
  }
}

proof fn dues_are_picked(dues: [Int], rows: [Size]) {
  require are_ascending(rows, dues.size)
  require every i, due in dues {
    (due > 0) == any row in rows { row == i }
  }

  claim dues.filter(due => due > 0) == picked(dues, rows)
  claim every i, row in rows { dues[..row].count(due => due > 0) == i }
  decreases rows.size

  if rows.last() is some(last) {
    spec others = rows[..rows.size - 1]
    dues_are_picked(dues[..last], others)
    filter_none(dues[last + 1..], due => due > 0)
    prove picked(dues, rows) == picked(dues[..last], others) + [dues[last]]
  }
}

proof fn all_take_part(total: Int, dues: [Int]) {
  require every due in dues { due > 0 }
  claim exact_shares(total, dues) == standard_shares(total, dues)
}

pub proof fn nothing_is_shared(dues: [Int]) { claim exact_shares(0, dues) == dues.map(_ => 0) }

pub proof fn shares_add_up(total: Int, dues: [Int]) {
  require dues.size <= Size.max_items() and every due in dues { 0 <= due <= Int.max_value() }
  require 0 <= total <= min(dues.sum(), Int.max_value())
  claim exact_shares(total, dues).size == dues.size and exact_shares(total, dues).sum() == total

  spec positive = dues.filter(due => due > 0)
  spec shares = standard_shares(total, positive)
  standard_shares_add_up(total, positive)
  ranks_add_up(dues, shares, exact_shares(total, dues), dues.size)
}

proof fn standard_shares_add_up(total: Int, dues: [Int]) {
  require dues.size <= Size.max_items() and every due in dues { 0 < due <= Int.max_value() }
  require 0 <= total <= min(dues.sum(), Int.max_value())
  claim standard_shares(total, dues).size == dues.size
  claim standard_shares(total, dues).sum() == total
}

// Each amount above zero takes the next share in turn, so no share is lost or used twice.
proof fn ranks_add_up(dues: [Int], shares: [Int], spread: [Int], n: Int) {
  require 0 <= n <= dues.size == spread.size and shares.size == dues.count(due => due > 0)
  require every i, share in spread {
    share == if dues[i] > 0 { shares.get(dues[..i].count(due => due > 0)) else 0 } else { 0 }
  }

  claim spread[..n].sum() == shares[..dues[..n].count(due => due > 0)].sum()

  if n > 0 { ranks_add_up(dues, shares, spread, n - 1) }
}

// To share a total among the rows on which something is due is to share it among them all.
pub proof fn shares_spread(total: Int, dues: [Int], shares: [Int], rows: [Size]) {
  require shares.size == dues.size and are_ascending(rows, dues.size)
  require every i, due in dues {
    if any row in rows { row == i } { due > 0 } else { due == 0 and shares[i] == 0 }
  }

  require is_shared_out(total, picked(dues, rows), picked(shares, rows))
  claim is_shared_out(total, dues, shares)

  sum_is_picked(dues, rows)
  sum_is_picked(shares, rows)
  prove every i, row in rows {
    picked(dues, rows)[i] == dues[row] and picked(shares, rows)[i] == shares[row]
  }

  prove is_pro_rata(total, dues, shares)
  dues_are_picked(dues, rows)
  all_take_part(total, picked(dues, rows))

  // Each row got the standard share for its rank among the rows, and so its exact one.
  prove exact_shares(total, dues).size == dues.size
  prove every i, row in rows {
    shares[row] == standard_shares(total, dues.filter(due => due > 0))[i]
  }

  prove every row in rows { shares[row] == exact_shares(total, dues)[row] }
}
