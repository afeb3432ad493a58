{"type":"payment","at":"2026-12-01T09:00:00-03:00","amount":120.00,"phone":"pixel","payee":"ana"}
{"type":"request","at":"2026-12-10T10:00:00-03:00","limit":"daily","amount":6000.00,"phone":"pixel"}
{"type":"request","at":"2026-12-20T10:00:00-03:00","limit":"single","amount":4000.00,"phone":"pixel"}
{"type":"cancellation","at":"2026-12-20T15:00:00-03:00","limit":"single"}
{"type":"request","at":"2027-01-05T21:00:00-03:00","limit":"nightly","amount":15000.00,"phone":"pixel"}
{"type":"stolen","at":"2027-01-05T22:30:00-03:00","phone":"pixel"}
{"type":"request","at":"2027-01-06T11:00:00-03:00","limit":"nightly","amount":600.00,"phone":"moto"}
{"type":"request","at":"2027-01-07T10:00:00-03:00","limit":"monthly","amount":25000.00,"phone":"moto"}
{"type":"payment","at":"2027-01-07T20:15:00-03:00","amount":349.90,"phone":"moto","payee":"ana"}
