{
  "commands": [
    {"action": "save", "say": ["save", "save file"]},
    {"action": "undo", "say": ["undo", "undo that"]},
    {"action": "go_to_line", "say": ["go to line {line:number}", "line {line:number}"]},
    {"action": "insert", "say": ["type {text:text}"]},
    {"action": "declare", "say": ["declare {name:camel}", "new constant {name:constant}"]},
    {"action": "describe", "say": ["describe {name:name}"]},
    {"action": "rename", "say": ["rename {from:name} to {to:camel}"]}
  ]
}
