{
  "parcels": [{"id": "oak-lane", "owner": "Ann"}],
  "sales": [
    {
      "id": "S1", "lot": "oak-lane", "closing": "2025-02-14", "seller": "Ann", "buyer": "Bo",
      "clause": {"type": "adjust", "threshold": 50, "settle": "yearly"},
      "estimates": [{"year": 2024, "credit": 5620.00}, {"year": 2025, "credit": 700.00}],
      "transfers": []
    }
  ],
  "bills": [
    {"id": "T24", "lot": "oak-lane", "year": 2024, "due": "2025-08-01", "amount": 7320.00}
  ]
}
