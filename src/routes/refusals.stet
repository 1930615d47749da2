// The 429 with which either charge route refuses a request that its caller can't afford.
import json { Json }
import server/http { Response }
import ../cost { Points }
import ../ledger { Refusal, Suggestion }
import ./shown_costs { FieldCost, field_costs, shows_branch, shows_cost }

data Refused {
  error: Text = "over_allowance",
  message: Text = "the request costs more than the caller's allowance holds",
  cost: Points?,
  least_cost: Points?,
  available: Points,
  retry_after_seconds: Int?,
  costliest_branch: List<FieldCost>,
  suggestion: Suggestion?,
}

Refused is Json { writes_null = true }

pub fn refuse(refusal: Refusal) -> Response {
  claim result.status == 429
    and result.bytes() is some(text)
    and any told: Refused { json.spells(text, told) and told.tells(refusal) }

  body = Refused {
    cost: Points.of(refusal.price),
    least_cost: Points.of(refusal.least_price),
    available: refusal.available,
    retry_after_seconds: refusal.wait_seconds,
    costliest_branch: field_costs(refusal.costliest_branch),
    suggestion: refusal.suggestion,
  }

  text = json.encode_deep(body) catch _ { panic("a query's depth is limited") }
  response = http.json(429, text)
  if refusal.wait_seconds is some(seconds) {
    response.header("retry-after", "{seconds}")
  } else {
    response
  }
}

spec fn Refused.tells(self, refusal: Refusal) -> Bool {
  shows_cost(@cost, refusal.price)
    and shows_cost(@least_cost, refusal.least_price)
    and @available == refusal.available
    and @retry_after_seconds == refusal.wait_seconds
    and shows_branch(@costliest_branch, refusal.costliest_branch)
    and identical(@suggestion, refusal.suggestion)
}
