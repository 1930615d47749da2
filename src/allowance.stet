// One caller's steadily refilling allowance of points.
import json { Json }
import server/store
import ./cost { Points, Price }

pub data Limits is Json { ceiling: Points, refill_per_hour: Points }

// A balance is kept in parts of a point, one for each millisecond of an hour. So a millisecond
// refills a whole number of parts, and nothing is lost to rounding, however often it's used.
pub const parts_per_point = 3_600_000

pub type Allowance {
  pub readonly id: Text,  // to tell it from one that the same caller had before
  pub readonly limits: Limits,
  pub readonly parts: Int,
  pub readonly as_of: Moment,
}
  // It's never overdrawn, and never above its ceiling.
  claim 0 <= @parts <= @limits.ceiling * parts_per_point

pub Allowance is store.Row

pub fn Allowance.full(id: Str, limits: Limits, now: Moment) -> Allowance {
  claim result.available() == limits.ceiling
  claim (result.id, result.limits, result.as_of) == (id, limits, now)

  Allowance { id, limits, parts: limits.ceiling * parts_per_point, as_of: now }
}

// The whole points that can be spent.
pub fn Allowance.available(self) -> Points {
  claim result * parts_per_point <= @parts < (result + 1) * parts_per_point
  claim result <= @limits.ceiling

  @parts / parts_per_point
}

// Returns the allowance as it is at `now`. If the clock has gone back, it gains and loses nothing.
pub fn Allowance.at(self, now: Moment) -> Allowance {
  claim (result.id, result.limits, result.as_of) == (@id, @limits, now)
  claim result.parts == min(
    @parts + max(now.ms() - @as_of.ms(), 0) * @limits.refill_per_hour,
    @limits.ceiling * parts_per_point,
  )

  elapsed_ms = max(now.ms() - @as_of.ms(), 0)
  earned = i128(elapsed_ms) * i128(@limits.refill_per_hour)
  room = @limits.ceiling * parts_per_point - @parts
  Allowance { ..self, parts: @parts + Int(min(earned, i128(room))), as_of: now }
}

// The time until `now` refills at the old rate. A higher ceiling adds room, but no points.
pub fn Allowance.with_limits(self, limits: Limits, now: Moment) -> Allowance {
  claim (result.id, result.limits, result.as_of) == (@id, limits, now)
  claim result.available() == min(@at(now).available(), limits.ceiling)
  claim result.parts == min(@at(now).parts, limits.ceiling * parts_per_point)

  Allowance {
    id: @id,
    limits,
    parts: min(@at(now).parts, limits.ceiling * parts_per_point),
    as_of: now,
  }
}

pub fn Allowance.spend(edit self, points: Points) {
  require points <= @available()

  @parts -= points * parts_per_point
}

// Whatever doesn't fit under the ceiling is lost.
pub fn Allowance.refund(edit self, points: Points) {
  @parts = min(@parts + points * parts_per_point, @limits.ceiling * parts_per_point)
}

// Returns how many seconds of refilling it takes to afford `price`, or none if no wait is enough.
pub fn Allowance.seconds_until(self, price: Price) -> Int? {
  require price > @available()

  spec per_second = 1_000 * @limits.refill_per_hour
  claim (result is none) == (price > @limits.ceiling or per_second == 0)
  claim if result is some(seconds) {
    @parts + (seconds - 1) * per_second < price * parts_per_point <= @parts + seconds * per_second
  }

  if price > @limits.ceiling or @limits.refill_per_hour == 0 { return none }
  (price * parts_per_point - @parts).ceil_div(1_000 * @limits.refill_per_hour)
}

// A caller who checks in along the way ends up with just as much as one who doesn't.
pub proof fn refill_is_steady(allowance: Allowance, first: Moment, second: Moment) {
  require allowance.as_of <= first <= second

  claim allowance.at(first).at(second) == allowance.at(second)
}

// A caller who waits as long as they were told isn't refused again, and hasn't waited for nothing.
pub proof fn waiting_pays(allowance: Allowance, price: Price, later: Moment) {
  require price > allowance.available()

  spec waited_ms = later.ms() - allowance.as_of.ms()
  spec is_affordable = price <= allowance.at(later).available()
  claim match allowance.seconds_until(price) {
    some(seconds) => if is_affordable {
      waited_ms > (seconds - 1) * 1_000
    } else {
      waited_ms < seconds * 1_000
    }
    none => not is_affordable
  }
}

// The other claims count in parts, so they would all hold if an hour had the wrong number of them.
pub proof fn an_hour_refills_the_hourly_rate(allowance: Allowance, later: Moment) {
  require later.ms() - allowance.as_of.ms() == 1h.ms()

  spec limits = allowance.limits
  claim allowance.at(later).available()
    == min(allowance.available() + limits.refill_per_hour, limits.ceiling)
}
