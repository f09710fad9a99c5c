{
  "terms": {"spending_order": "pack_by_pack", "app_percent": 50},
  "events": [
    {"type": "purchase", "store": "Phone store", "price": 12.00, "paid_coins": 1000,
     "bonus_coins": 100, "tax_percent": 20, "store_fee_percent": 30},
    {"type": "purchase", "store": "Web", "price": 10.00, "paid_coins": 1000,
     "store_fee_percent": 4},
    {"type": "gift", "name": "Galaxy", "coins": 1600, "to": {
      "creator": "Mia",
      "agency": {"name": "Starlight", "percent": 20},
      "cohosts": [{"name": "Leo", "percent": 25}]
    }}
  ]
}
