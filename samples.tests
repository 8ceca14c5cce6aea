// Short ways to write the policies and findings that tests need.

import ./findings { ObjectFinding }
import ./money { Amount, Rate }
import ./policy { InsuredObject, InsuredValue, Policy }

pub fn insured(id: Str, insured_value: InsuredValue) -> InsuredObject {
  InsuredObject { id, insured_value }
}

pub fn policy_for(objects: [InsuredObject]) -> Policy { Policy { objects } }

pub fn destroyed(object: Str) -> ObjectFinding { ObjectFinding { object, damage: :destroyed } }

pub fn restorable(object: Str, cost: Amount, depreciation: Rate) -> ObjectFinding {
  ObjectFinding { object, damage: :restorable(cost, depreciation) }
}
