{
  "commands": [
    {"action": "save", "say": ["save", "save file"],
     "destructive": false},
    {"action": "undo", "say": ["undo", "undo that"],
     "destructive": false},
    {"action": "go_to_line", "say": ["go to line {line:number}", "line {line:number}"],
     "destructive": false},
    {"action": "insert", "say": ["type {text:text}"],
     "destructive": false},
    {"action": "declare", "say": ["declare {name:camel}", "new constant {name:constant}"],
     "destructive": false},
    {"action": "describe", "say": ["describe {name:name}"],
     "destructive": false},
    {"action": "rename", "say": ["rename {from:name} to {to:camel}"],
     "destructive": true},
    {"action": "delete", "say": ["delete {name:name}"],
     "destructive": true},
    {"action": "delete_line", "say": ["delete line {line:number}"],
     "destructive": true}
  ]
}
