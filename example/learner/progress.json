{
  "deck": "Cymraeg",
  "revision": 1,
  "cards": {
    "ci": {"level": 5, "due": "2020-03-20"},
    "de": {"level": 2, "due": "2020-03-01"},
    "ysgol": {"level": 4, "due": "2020-03-12"},
    "llaeth": {"level": 6, "due": "2020-04-25"},
    "llefrith": {"level": 3, "due": "2020-03-02"},
    "ffacs": {"level": 1, "due": "2020-02-28"}
  }
}
