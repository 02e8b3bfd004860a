{
  "passages": [
    {"id": "storm", "words": 600, "from": "1", "fate": {"moved_to": "A"}},
    {"id": "wreck", "words": 400, "from": "1", "fate": {"moved_to": "B"}},
    {"id": "island", "words": 1000, "from": "2", "fate": {"moved_to": "B"}},
    {"id": "dream", "words": 250, "from": "3", "fate": "withdrawn"},
    {"id": "sail", "words": 750, "from": "3", "fate": {"moved_to": "C"}}
  ],
  "episodes": [
    {"id": "A", "price": 6},
    {"id": "B", "price": 14},
    {"id": "C", "price": 8, "added_words": 50}
  ]
}
