{"effective_at": "2027-02-01T00:00:00Z", "grant_at_percent": 90}
