// A small shop, which the tests share.

pub const shop_json = """
  \{"fields": \{
    "customers": \{"cost": 2, "record_type": "Customer", "max_page_size": 100},
    "tags": \{"cost": 1, "record_type": "Tag", "max_page_size": 1000},
    "version": \{"cost": 0}},
  "types": \{
    "Customer": \{"cost": 1, "fields": \{
      "name": \{"cost": 0},
      "credit": \{"cost": 5},
      "orders": \{"cost": 2, "record_type": "Order", "max_page_size": 100}}},
    "Order": \{"cost": 1, "fields": \{
      "customer": \{"cost": 1, "record_type": "Customer"},
      "items": \{"cost": 2, "record_type": "Item", "max_page_size": 100}}},
    "Item": \{"cost": 1, "fields": \{"sku": \{"cost": 0}}},
    "Tag": \{"cost": 1}}}
  """
