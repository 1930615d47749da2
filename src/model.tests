// Runs generated actions on the whole server and on a plain model of NOTES.md, and compares every
// reply and balance. The proofs stop at the handlers, so this is what shows that each one passes on
// the right caller, request and time.
import runtime
import server/scenarios { Reply, power_loss, start, wait }
import ./samples { counted, shop_json, tags_query }
import ./scenes { gateway, operator, quote, set_limits, settle, submit, submit_fitted, with_shop }

with scenarios

type Caller = ann | bo
type Few = Int where 0 <= it <= 2
type Some = Int where 0 <= it <= 12

type Action =
  | set_limits(Caller, ceiling: Some, per_minute: Few)
  | remove(Caller)
  | price_tags(Few)
  | set_minimum(Some)
  | submit(Caller, extra_tags: Some)
  | fit(Caller, least_tags: Some, extra_tags: Some)
  | settle(Caller, charges_ago: Few, tags: Some, has_key: Bool)
  | set_memory(is_full: Bool)
  | wait(minutes: Some)
  | lose_power

type Actions = List<Action> where it.size <= 24

// The model counts whole minutes. The calls themselves take far less than it takes to earn a point.
data Account { ceiling: Int, per_minute: Int, points: Int }

data Paid {
  receipt: Reply,
  caller: Caller,
  tags: Int,
  prices: Prices,
  minute: Int,
  is_open: Bool = true,
}

data Prices { tag_cost: Int = 1, minimum: Int = 0 }

fn Prices.of(self, tags: Int) -> Int { max(1 + tags * @tag_cost, @minimum) }

data Model {
  minute: Int = 0,
  is_memory_full: Bool = false,
  keys_used: Int = 0,
  prices: Prices = Prices {},
  accounts: Map<Caller, Account> = Map(),
  charges: List<Paid> = [],
}

fn Model.take_action(edit self, action: Action) {
  match action {
    :set_limits(caller, ceiling, per_minute) => {
      had = @accounts.get(caller)?.points
      @accounts[caller] = Account { ceiling, per_minute, points: min(had else ceiling, ceiling) }
      reply = set_limits(caller.name, ceiling, 60 * per_minute)
      expect reply.status() == if had is none { 201 } else { 200 }
      expect reply.int_at("available") == @accounts[caller].points
    }
    :remove(caller) => {
      status = operator().delete("/allowances/{caller.name}").status()
      expect status == if @accounts.has(caller) { 204 } else { 404 }
      @accounts.swap_remove(caller)
      for edit paid in @charges {
        if paid.caller == caller { paid.is_open = false }
      }
    }
    :price_tags(tag_cost) => @set_prices(Prices { ..@prices, tag_cost })
    :set_minimum(minimum) => @set_prices(Prices { ..@prices, minimum })
    :submit(caller, extra_tags) => @submit(caller, 1 + extra_tags)
    :fit(caller, least, extra_tags) => @fit(caller, 1 + least, 1 + least + extra_tags)
    :settle(caller, ago, tags, has_key) => @settle(caller, @charges.size - 1 - ago, tags, has_key)
    :set_memory(is_full) => {
      runtime.simulate_memory_shortage(is_full)
      @is_memory_full = is_full
    }
    :wait(minutes) => {
      wait(1m * minutes)
      @minute += minutes
      for caller in @accounts.keys() {
        edit account = @accounts[caller]
        account.points = min(account.points + minutes * account.per_minute, account.ceiling)
      }
    }
    :lose_power => {
      power_loss()
      start([])
    }
  }
}

fn Model.set_prices(edit self, prices: Prices) {
  @prices = prices
  schema = shop_json
    .replace(`"Tag": {"cost": 1}`, `"Tag": {"cost": ` + "{prices.tag_cost}}")
    .replace(`"types":`, "\"minimum_charge\": {prices.minimum}, \"types\":")
  expect operator().put("/schemas/shop", schema).status() == 200
}

fn Model.submit(edit self, caller: Caller, tags: Int) {
  cost = @prices.of(tags)
  expect quote(tags_query(tags)).int_at("cost") == cost
  reply = submit(tags_query(tags), caller.name)
  edit account = @accounts.get(caller) else {
    expect reply.status() == 404
    return
  }

  if cost <= account.points and @is_memory_full {
    expect reply.status() == 507
    return
  }

  if cost <= account.points {
    account.points -= cost
    expect reply.status() == 201
    @charges.push(Paid { receipt: reply, caller, tags, prices: @prices, minute: @minute })
  } else {
    expect_refusal(reply, account, cost, @prices)
  }

  expect reply.int_at("cost") == cost and reply.int_at("available") == account.points
}

fn marked_tags(tags: Int, least: Int) -> Text {
  tags_query(tags).replace("}}}", ",\"min_page_size\":{least}}}}")
}

fn Model.fit(edit self, caller: Caller, least: Int, asked: Int) {
  reply = submit_fitted(marked_tags(asked, least), caller.name)
  edit account = @accounts.get(caller) else {
    expect reply.status() == 404
    return
  }

  var tags = asked
  while tags >= least and @prices.of(tags) > account.points { tags -= 1 }

  if tags >= least and @is_memory_full {
    expect reply.status() == 507
    return
  }

  if tags >= least {
    account.points -= @prices.of(tags)
    expect reply.status() == 201 and reply.int_at("cost") == @prices.of(tags)
    expect reply.json_at("request") == if tags == asked { "null" } else { marked_tags(tags, least) }
    @charges.push(Paid { receipt: reply, caller, tags, prices: @prices, minute: @minute })
  } else {
    expect_wait(reply, account, @prices.of(least))
    expect reply.int_at("cost") == @prices.of(asked) and reply.json_at("suggestion") == "null"
    expect reply.int_at("least_cost") == @prices.of(least)
  }

  expect reply.int_at("available") == account.points
}

fn expect_wait(reply: Reply, account: Account, cost: Int) {
  expect reply.status() == 429
  if cost > account.ceiling or account.per_minute == 0 {
    expect reply.json_at("retry_after_seconds") == "null"
  } else {
    seconds = reply.int_at("retry_after_seconds")
    expect (seconds * account.per_minute).ceil_div(60) == cost - account.points
    expect reply.header("retry-after") == "{seconds}"
  }
}

fn expect_refusal(reply: Reply, account: Account, cost: Int, prices: Prices) {
  expect_wait(reply, account, cost)
  expect reply.int_at("least_cost") == prices.of(1)
  if prices.of(1) > account.points {
    expect reply.json_at("suggestion") == "null"
  } else {
    tags = (account.points - 1) / prices.tag_cost
    expect reply.json_at("suggestion.request") == tags_query(tags)
    expect reply.int_at("suggestion.cost") == prices.of(tags)
  }
}

fn Model.settle(edit self, caller: Caller, at: Int, tags: Int, has_key: Bool) {
  edit paid = @charges.get(at) else return
  if has_key { @keys_used += 1 }
  key: Text? = if has_key { "{@keys_used}" } else { none }
  reply = settle(paid.receipt, counted("tags", tags), caller.name, key)
  if paid.caller != caller or not paid.is_open or @minute >= paid.minute + 10 {
    expect reply.status() == 404
  } else if tags > paid.tags {
    expect reply.status() == 422
  } else {
    edit account = @accounts[caller]
    (quoted, actual) = (paid.prices.of(paid.tags), paid.prices.of(tags))
    refund = min(quoted - actual, account.ceiling - account.points)
    account.points += refund
    paid.is_open = false
    expect reply.int_at("quoted_cost") == quoted
    expect reply.int_at("actual_cost") == actual
    expect reply.int_at("refunded") == refund and reply.int_at("available") == account.points
  }
}

fn Model.expect_balances(self) {
  for caller in Caller.all {
    shown = gateway().get("/allowances/{caller.name}")
    if @accounts.get(caller) is some(account) {
      expect shown.int_at("available") == account.points
    } else {
      expect shown.status() == 404
    }
  }
}

// Each caller starts with an open charge, so that even a short list of actions can settle one.
const opening: List<Action> = [
  :set_limits(:ann, 12, 1),
  :set_limits(:bo, 12, 0),
  :submit(:ann, 5),
  :submit(:bo, 3),
]

test "the server agrees with a plain model" (minimum: Some?, actions: Actions) {
  set_time_limit(5m)
  with_shop(() => {
    var model = Model {}
    if minimum is some(points) { model.take_action(:set_minimum(points)) }
    for action in opening + actions {
      model.take_action(action)
      model.expect_balances()
    }
  })
}
