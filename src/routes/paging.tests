import server/scenarios
import ../scenes { operator, with_points }

with scenarios

test "a list's limit is from 1 to 1,000" {
  with_points(1_000, () => {
    rows = each("schemas", "allowances")
    for limit in [0, 1_001] {
      refused = operator().get("/{rows}?limit={limit}")
      expect refused.status() == 400 and refused.text_at("field") == "limit"
    }

    listed = operator().get("/{rows}?limit=1000")
    expect listed.status() == 200
    expect listed.int_at("{rows}.size") == 1 and listed.json_at("next") == "null"
  })
}
