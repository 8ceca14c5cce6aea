// Why the sums of a settlement's amounts fit in 64 bits.

part of settlement

pub proof fn losses_fit(lines: [ObjectSettlement], objects: [InsuredObject]) {
  require lines.size == objects.size
  require objects.sum(object => object.insured_value.units) <= max_total_cents
  require every i, line in lines { line.assessed.units <= 2 * objects[i].insured_value.units }
  claim have_a_total(lines)

  prove every n in 0..=lines.size {
    lines[..n].sum(line => line.assessed.units)
      <= 2 * objects[..n].sum(object => object.insured_value.units)
  }
}

pub proof fn still_fit(earlier: [ObjectSettlement], lines: [ObjectSettlement]) {
  require lines.size == earlier.size and have_a_total(earlier)
  require every i, line in lines { line.starts_as(earlier[i]) }
  claim have_a_total(lines)
}
