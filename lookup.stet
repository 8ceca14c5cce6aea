// Finds the objects that a term covers, without looking at the others. An object's *row* is its
// position in the policy, which is also that of its line in a settlement.

part proofs/lookup

import ./money { Amount, are_ascending, picked, sum_is_picked }
import ./policy { Scope }
import ./settlement { ObjectSettlement, have_a_total, paid_under }

// The row of each object, by its id.
pub type Index = Map<Text, Size>

pub spec fn is_index_of(index: Index, lines: [ObjectSettlement]) -> Bool {
  (every row, line in lines { index.get(line.object) == row })
    and every id, row in index { row < lines.size and lines[row].object == id }
}

pub spec fn is_indexed(scope: Scope, index: Index) -> Bool {
  if scope is :objects(ids) {
    every id in ids { index.has(id) }
  }
}

// True if each object has a row of its own in a list of that size.
pub spec fn is_one_to_one(index: Index, size: Int) -> Bool {
  every id, row in index {
    row < size and every other, other_row in index { other == id or other_row != row }
  }
}

pub fn index_of(lines: [ObjectSettlement]) -> Index {
  proved require lines.all_distinct(line => line.object)
  claim is_index_of(result, lines)

  var index = Index()
  for row, line in lines { index[line.object] = row }

  index
}

pub spec fn covers_row(scope: Scope, index: Index, row: Int) -> Bool {
  if scope is :objects(ids) {
    any id in ids { index.get(id) == row }
  }
}

// Given an item for each object, returns the rows in the scope whose items are wanted. They're in
// the policy's order and not the scope's, since that decides who gets a spare cent.
pub fn rows_where<T>(
  scope: Scope,
  index: Index,
  items: [T],
  is_wanted: pure fn(T) -> Bool,
) -> List<Size> {
  proved require is_one_to_one(index, items.size) and is_indexed(scope, index)
  claim are_ascending(result, items.size)
  claim every i, item in items {
    (covers_row(scope, index, i) and is_wanted(item)) == any row in result { row == i }
  }

  var rows = List<Size>()
  match scope {
    :all_objects => {
      for at, item in items {
        if is_wanted(item) { rows.push(at) }
      }
    }
    :objects(ids) => {
      for id in ids {
        invariant rows.all_distinct(row => row) and rows.all(row => row < items.size)
        invariant every i, item in items {
          (is_wanted(item) and any seen in ids { not _rest.has(seen) and index.get(seen) == i })
            == any row in rows { row == i }
        }

        row = index.get(id) else never
        if is_wanted(items[row]) { rows.push(row) }
      }

      rows.sort()
    }
  }

  rows
}

// True if these are the rows in the scope on which something is due, in order.
pub spec fn are_rows_due(rows: [Size], scope: Scope, lines: [ObjectSettlement]) -> Bool {
  are_ascending(rows, lines.size) and every i, line in lines {
    (scope.covers(line.object) and line.paid > 0) == any row in rows { row == i }
  }
}

pub fn rows_due(scope: Scope, lines: [ObjectSettlement], index: Index) -> List<Size> {
  proved require is_index_of(index, lines) and is_indexed(scope, index)
  claim are_rows_due(result, scope, lines)

  rows_where(scope, index, lines, line => line.paid > 0)
}

// The same amounts, with zero for each line that's outside the scope.
pub spec fn in_scope(cents: [Int], lines: [ObjectSettlement], scope: Scope) -> [Int] {
  require cents.size == lines.size
  claim result.size == lines.size

  range_list(0, lines.size).map(i => if scope.covers(lines[i].object) { cents[i] } else { 0 })
}
