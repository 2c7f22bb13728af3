{
  "commands": [
    {"action": "save", "say": ["save", "save file"]},
    {"action": "undo", "say": ["undo", "undo that"]}
  ]
}
