// How quotes and refusals show a cost. It's null if it's more than any allowance can hold.
import json { Json }
import ../cost { Points }
import ../costliest { Share }

pub data FieldCost { path: Text, cost: Points? }
FieldCost is Json { writes_null = true }

pub fn field_costs(shares: [Share]) -> List<FieldCost> {
  shares.map(share => FieldCost { path: share.path, cost: Points.of(share.price) })
}

pub spec fn shows_cost(shown: Points?, cost: Int) -> Bool {
  if shown is some(points) { points == cost } else { cost > 1_000_000_000_000 }
}

pub spec fn shows_branch(shown: [FieldCost], shares: [Share]) -> Bool {
  shown.size == shares.size and every i, share in shares {
    shown[i].path == share.path and shows_cost(shown[i].cost, share.price)
  }
}
