{
  "terms": {"spending_order": "paid_first", "app_percent": 50},
  "events": [
    {"type": "purchase", "date": "2026-11-30", "store": "Web", "price": 0.99, "paid_coins": 70,
     "bonus_coins": 5, "tax_percent": 20, "store_fee_percent": 30},
    {"type": "gift", "date": "2026-11-30", "name": "Rose", "coins": 1, "to": {"creator": "Mia"}},
    {"type": "gift", "date": "2026-12-01", "name": "Rose", "coins": 30, "to": {
      "creator": "Leo",
      "cohosts": [{"name": "Mia", "percent": 20}]
    }},
    {"type": "gift", "date": "2026-12-31", "name": "Rose", "coins": 9, "to": {"creator": "Mia"}},
    {"type": "gift", "date": "2027-01-01", "name": "Rose", "coins": 35, "to": {"creator": "Mia"}}
  ]
}
