{"id": "phone-1", "at": "2020-03-01T18:30:00Z", "revision": 1, "card": "de", "grade": "good"}
{"id": "phone-2", "at": "2020-03-02T08:10:00Z", "revision": 1, "card": "llefrith", "grade": "again"}
{"id": "phone-3", "at": "2020-03-02T08:15:00Z", "revision": 1, "card": "llefrith", "grade": "good"}
{"id": "phone-4", "at": "2020-03-08T19:00:00Z", "revision": 2, "card": "de-right", "grade": "easy"}
