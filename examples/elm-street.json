{
  "parcels": [{"id": "elm-street", "owner": "Ann Lee"}],
  "splits": [
    {
      "lot": "elm-street", "date": "2025-06-02",
      "into": [{"id": "house", "weight": 300000}, {"id": "field", "weight": 100000}]
    }
  ],
  "sales": [
    {
      "id": "S-1", "lot": "elm-street", "closing": "2025-04-11",
      "seller": "Ann Lee", "buyer": "Bo Diaz",
      "clause": {"type": "adjust", "threshold": 50},
      "estimates": [{"year": 2025, "credit": 1800.00}]
    },
    {
      "id": "S-2", "lot": "field", "closing": "2025-09-01",
      "seller": "Bo Diaz", "buyer": "Cy Park",
      "clause": {"type": "adjust", "threshold": 50},
      "estimates": [{"year": 2025, "credit": 1093.50}]
    },
    {
      "id": "S-3", "lot": "house", "closing": "2025-11-03", "closing_day": "seller",
      "seller": "Bo Diaz", "buyer": "Di Shah",
      "clause": {"type": "final"},
      "estimates": [{"year": 2025, "credit": 4144.50}]
    },
    {
      "id": "S-4", "lot": "field", "closing": "2026-05-15",
      "seller": "Cy Park", "buyer": "Ed Roy",
      "clause": {"type": "adjust"},
      "estimates": [{"year": 2026, "credit": 670.00}]
    }
  ],
  "bills": [
    {
      "id": "T-2025", "lot": "elm-street", "year": 2025, "due": "2026-03-01", "amount": 6900.00,
      "exemptions": [{"holder": "Ann Lee", "amount": 400.00}]
    }
  ]
}
