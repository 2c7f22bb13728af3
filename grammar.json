{
  "commands": [
    {"action": "save", "say": ["save", "save file"],
     "destructive": false, "changes_context": false},
    {"action": "undo", "say": ["undo", "undo that"],
     "destructive": false, "changes_context": true, "needs_context": true},
    {"action": "go_to_line", "say": ["go to line {line:number}", "line {line:number}"],
     "destructive": false, "changes_context": true},
    {"action": "insert", "say": ["type {text:text}"],
     "destructive": false, "changes_context": true, "needs_context": true},
    {"action": "declare", "say": ["declare {name:camel}", "new constant {name:constant}"],
     "destructive": false, "changes_context": true, "needs_context": true},
    {"action": "describe", "say": ["describe {name:name}"],
     "destructive": false, "changes_context": false},
    {"action": "rename", "say": ["rename {from:name} to {to:camel}"],
     "destructive": true, "changes_context": true},
    {"action": "delete", "say": ["delete {name:name}"],
     "destructive": true, "changes_context": true},
    {"action": "delete_line", "say": ["delete line {line:number}"],
     "destructive": true, "changes_context": true, "needs_context": true}
  ],
  "joiners": ["then", "and then"],
  "min_confidence": 0.2
}
