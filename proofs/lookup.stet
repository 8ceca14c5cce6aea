// Why the rows that are found stand for the whole of a scope.

part of lookup

pub proof fn covers_same_rows(scope: Scope, lines: [ObjectSettlement], index: Index) {
  require is_index_of(index, lines)
  claim is_one_to_one(index, lines.size)
  claim every i, line in lines { covers_row(scope, index, i) == scope.covers(line.object) }
}

pub proof fn dues_fit(lines: [ObjectSettlement], scope: Scope, rows: [Size], dues: [Amount]) {
  require have_a_total(lines) and every line in lines { line.adds_up() }
  require are_rows_due(rows, scope, lines)
  require dues.size == rows.size and every i, row in rows { dues[i] == lines[row].paid }
  claim dues.sum(due => due.units) == paid_under(lines, scope) <= Int.max_value()

  spec all_dues = lines.map(line => if scope.covers(line.object) { line.paid.units } else { 0 })
  sum_is_picked(all_dues, rows)
  prove picked(all_dues, rows) == dues.map(due => due.units)
}
