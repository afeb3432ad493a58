{
  "time_zone": "America/Sao_Paulo",
  "night": { "from": "20:00", "until": "06:00" },
  "limits": {
    "single": { "start": 3000.00, "wait": "24h" },
    "daily": { "start": 5000.00, "wait": "24h" },
    "nightly": { "start": 1000.00, "wait": "48h" },
    "monthly": { "start": 20000.00, "wait": "24h" }
  },
  "new_phone": [
    { "until": "1d", "single": 200.00, "daily": 1000.00 },
    { "until": "7d", "single": 800.00, "daily": 2000.00 }
  ],
  "new_payee": [
    { "until": "3d", "single": 500.00, "daily": 700.00 }
  ]
}
