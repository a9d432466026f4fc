d0ad1d35 {"submitted":[{"id":"X","rule":{"bot":"P","name":"main"},"page":"Axe","change":{"from":{"link":"X"},"to":{"link":"Y"},"text":"Y"}}]}
eae9d7b2 {"saving":{"batch":{"page":"Axe","verdicts":["applied"],"steps":[{"move":{"rule":{"bot":"P","name":"main"},"change":{"from":{"link":"X"},"to":{"link":"Y"},"text":"Y"}},"undone":[]}]},"page_id":0,"base_revision":1,"mark":"queue edit c7c7228fb627"}}
4b410bb5 {"saved":["Axe",2]}
4906a59f {"submitted":[{"id":"Y","rule":{"bot":"Q","name":"main"},"page":"Axe","change":{"from":{"link":"Y"},"to":{"link":"X"},"text":"X"}}]}
67b2d0d6 {"reviewed":[0,2,[]]}
e8f7bdf8 {"saving":{"batch":{"page":"Axe","verdicts":["applied"],"steps":[{"move":{"rule":{"bot":"Q","name":"main"},"change":{"from":{"link":"Y"},"to":{"link":"X"},"text":"X"}},"undone":[{"rule":{"bot":"P","name":"main"},"change":{"from":{"link":"X"},"to":{"link":"Y"},"text":"Y"}}]}]},"page_id":0,"base_revision":2,"mark":"queue edit bc9911691e9f"}}
ee0099cb {"saved":["Axe",3]}
d0ad1d35 {"submitted":[{"id":"X","rule":{"bot":"P","name":"main"},"page":"Axe","change":{"from":{"link":"X"},"to":{"link":"Y"},"text":"Y"}}]}
8882bbcf {"reviewed":[0,3,[]]}
e8283f63 {"saving":{"batch":{"page":"Axe","verdicts":["applied"],"steps":[{"move":{"rule":{"bot":"P","name":"main"},"change":{"from":{"link":"X"},"to":{"link":"Y"},"text":"Y"}},"undone":[{"rule":{"bot":"Q","name":"main"},"change":{"from":{"link":"Y"},"to":{"link":"X"},"text":"X"}}]}]},"page_id":0,"base_revision":3,"mark":"queue edit 3036b6d3758a"}}
9af0fda2 {"saved":["Axe",4]}
d0ad1d35 {"submitted":[{"id":"X","rule":{"bot":"P","name":"main"},"page":"Axe","change":{"from":{"link":"X"},"to":{"link":"Y"},"text":"Y"}}]}
0dc102fc {"settled":{"page":"Axe","verdicts":["nothing_to_change"],"steps":[]}}
