{
  "parcels": [{"id": "12-maple", "owner": "Ann"}],
  "sales": [
    {
      "id": "S1", "lot": "12-maple", "closing": "2025-04-01", "seller": "Ann", "buyer": "Bo",
      "clause": {"type": "adjust", "threshold": 50},
      "estimates": [{"year": 2025, "credit": 1500.00}]
    }
  ],
  "bills": [
    {"id": "T25", "lot": "12-maple", "year": 2025, "due": "2026-08-01", "amount": 7300.00}
  ]
}
