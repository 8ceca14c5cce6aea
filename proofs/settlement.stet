// Why the sums of a settlement's amounts fit in 64 bits, and what a line's reductions tell of it.

part of settlement

pub proof fn losses_fit(lines: [ObjectSettlement], objects: [InsuredObject]) {
  require lines.size == objects.size
  require objects.sum(object => object.insured_value.units) <= max_total_cents
  require every i, line in lines { line.assessed.units <= 2 * objects[i].insured_value.units }
  claim have_a_total(lines)

  prove every n in 0..=lines.size {
    lines[..n].sum(line => line.assessed.units)
      <= 2 * objects[..n].sum(object => object.insured_value.units)
  }
}

pub proof fn still_fit(earlier: [ObjectSettlement], lines: [ObjectSettlement]) {
  require lines.size == earlier.size and have_a_total(earlier)
  require every i, line in lines { line.continues(earlier[i]) }
  claim have_a_total(lines)
}

proof fn terms_ascend(line: ObjectSettlement) {
  claim if line.is_in_order() {
    every j, later in line.reductions {
      every i in 0..j { (line.reductions[i].term else -1) < (later.term else -1) }
    }
  }
}

proof fn due_is_paid_or_cut(line: ObjectSettlement, k: Int) {
  spec cut_later = line.reductions.sum(reduction => if reduction.term is some(j) and j >= k {
    reduction.amount.units
  } else {
    0
  })

  claim if line.adds_up() and line.is_in_order() {
    (line.due_before(k) > 0)
      == (line.paid > 0
        or any reduction in line.reductions { reduction.term is some(j) and j >= k })
  }

  prove if line.adds_up() { line.due_before(k) == line.paid.units + cut_later }
}
