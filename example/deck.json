{
  "deck": "Cymraeg",
  "revisions": [
    {"revision": 1, "changes": [
      {"type": "add", "card": "ci", "welsh": "ci", "english": "dog"},
      {"type": "add", "card": "de", "welsh": "de", "english": "south; right"},
      {"type": "add", "card": "ysgol", "welsh": "ysgol", "english": "school"},
      {"type": "add", "card": "llaeth", "welsh": "llaeth", "english": "milk"},
      {"type": "add", "card": "llefrith", "welsh": "llefrith", "english": "milk"},
      {"type": "add", "card": "ffacs", "welsh": "ffacs", "english": "fax"}
    ]},
    {"revision": 2, "note": "one meaning to a card", "changes": [
      {"type": "split", "card": "de", "into": [
        {"card": "de-south", "welsh": "de", "english": "south", "meaning": "kept"},
        {"card": "de-right", "welsh": "de", "english": "right", "meaning": "kept"}
      ]},
      {"type": "split", "card": "ysgol", "into": [
        {"card": "ysgol", "welsh": "ysgol", "english": "school", "meaning": "kept"},
        {"card": "ysgol-ladder", "welsh": "ysgol", "english": "ladder", "meaning": "new"}
      ]}
    ]},
    {"revision": 3, "note": "tidying up", "changes": [
      {"type": "merge", "cards": ["llaeth", "llefrith"],
        "into": {"card": "llaeth", "welsh": "llaeth, llefrith", "english": "milk"}},
      {"type": "reword", "card": "de-right", "welsh": "de", "english": "right-hand side"},
      {"type": "retire", "card": "ffacs"},
      {"type": "add", "card": "dwr", "welsh": "dŵr", "english": "water"}
    ]}
  ]
}
