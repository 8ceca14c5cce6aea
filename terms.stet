// Applies a policy's terms to what's due for each object.

import ./money { Amount, share_pro_rata }
import ./policy { Scope, Term }
import ./settlement { ObjectSettlement, Reduction, Step }

// Applies each term in turn. No term raises a payment, so a limit that has been met stays met.
pub fn apply_terms(edit lines: [ObjectSettlement], terms: [Term]) -> List<Step> {
  var steps = List<Step>()
  for position, term in terms {
    dues = dues_in(term.scope, lines)
    cuts = cuts_by(term, dues)
    take_off(edit lines, cuts, term, position)
    steps.push(Step { clause: term.clause, due: dues.sum(), cut: cuts.sum() })
  }

  steps
}

// Returns what's still due on each line, or zero for a line that's outside the scope.
fn dues_in(scope: Scope, lines: [ObjectSettlement]) -> List<Amount> {
  lines.map(line => if scope.covers(line.object) { line.paid } else { 0 })
}

// Returns how much the term takes from each of the amounts that are due.
fn cuts_by(term: Term, dues: [Amount]) -> List<Amount> {
  match term.kind {
    :limit => share_pro_rata(excess(dues.sum(), term.amount), dues)
    :limit_per_object => dues.map(due => excess(due, term.amount))
  }
}

fn excess(due: Amount, limit: Amount) -> Amount {
  if due > limit { due - limit } else { 0 }
}

fn take_off(edit lines: [ObjectSettlement], cuts: [Amount], term: Term, position: Size) {
  require cuts.size == lines.size

  for i, amount in cuts {
    if amount > 0 {
      lines[i].reduce(Reduction { clause: term.clause, term: position, amount })
    }
  }
}
