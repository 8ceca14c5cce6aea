// Works out what one object has lost, before the policy takes anything off.

import ./money { Amount, Money, Percent, Rate, exact_percent, percent_of }

// The percentage of its remaining value at which damage makes an object a total loss. That value is
// the insured value, less any that the year's earlier events took.
pub type Threshold = Percent where 0 < it <= 100, "a threshold has to be above 0 and at most 100"

// What the assessor found on one object.
pub type Damage =
  // It can be restored for `cost`, and will then be worth `depreciation` percent less than before.
  | restorable(cost: Amount, depreciation: Rate)
  // It can't be restored at any price.
  | destroyed

// How an object's own damage is settled.
pub type Outcome =
  | undamaged
  | restored
  // A total loss, because the cost and the lost value together would reach the policy's threshold.
  | not_worth_restoring(cost: Amount, lost_value: Amount, threshold: Amount)
  // A total loss, because it can't be restored.
  | destroyed

pub table is_total_loss(outcome: Outcome) -> Bool {
  :undamaged or :restored                => false
  :not_worth_restoring(..) or :destroyed => true
}

// Claims about sets use that table, so this ties it to the words of the rule.
claim every outcome: Outcome {
  is_total_loss(outcome) == (outcome is :destroyed | :not_worth_restoring(..))
}

// What an object has lost. Its amounts add up to the assessed loss.
pub data Loss {
  outcome: Outcome,
  // Zero unless the object is restored.
  restoration_cost: Amount = 0,
  // The value that its own damage took, which for a total loss is all of it.
  lost_value: Amount = 0,
  // The further value that it lost by surviving in a broken set.
  set_loss: Amount = 0,
}

// True if the loss is what this damage does to an object of that value, leaving its set aside.
pub spec fn Loss.follows_from(
  self,
  value: Amount,
  damage: Damage?,
  total_loss_at: Threshold,
) -> Bool {
  is_written_off = @restoration_cost == 0 and @lost_value == value
  found = damage else return @outcome is :undamaged and @restoration_cost == 0 and @lost_value == 0
  :restorable(cost, depreciation) = found else return @outcome is :destroyed and is_written_off

  lost = exact_percent(value.units, depreciation)
  threshold = exact_percent(value.units, total_loss_at)
  if cost.units + lost < threshold or cost.units + lost == 0 {
    @outcome is :restored and @restoration_cost == cost and @lost_value.units == lost
  } else {
    @outcome is :not_worth_restoring(shown_cost, shown_lost, shown_threshold)
      and shown_cost == cost
      and shown_lost.units == lost
      and shown_threshold.units == threshold
      and is_written_off
  }
}

// Chooses between restoration and total loss. `total_loss_at` is a percentage of `value`.
pub fn own_loss(value: Amount, damage: Damage?, total_loss_at: Threshold) -> Loss {
  claim result.follows_from(value, damage, total_loss_at) and result.set_loss == 0
  claim result.restoration_cost + result.lost_value <= value

  found = damage else return Loss { outcome: :undamaged }
  match found {
    :destroyed => Loss { outcome: :destroyed, lost_value: value }
    :restorable(cost, depreciation) => {
      lost_value = percent_of(value, depreciation)
      threshold = percent_of(value, total_loss_at)

      // On a token value the threshold can round to zero, which even no harm would reach.
      is_harmed = cost > 0 or lost_value > 0

      // This subtracts, since adding to a huge estimate could overflow.
      if is_harmed and cost >= threshold - lost_value {
        Loss { outcome: :not_worth_restoring(cost, lost_value, threshold), lost_value: value }
      } else {
        Loss { outcome: :restored, restoration_cost: cost, lost_value }
      }
    }
  }
}

// Adds what a survivor loses because its set is broken. The rate applies only to the value that the
// object's own damage left, so that no value is lost twice.
pub fn Loss.in_broken_set(self, value: Amount, depreciation: Rate) -> Loss {
  require @lost_value <= value

  Loss { ..self, set_loss: percent_of(value - @lost_value, depreciation) }
}
