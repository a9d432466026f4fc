c8c05600 {"submitted":[{"id":"damage","rule":{"bot":"Stats","name":"main"},"page":"List","change":{"from":{"parameter":["Template:Item","damage"]},"to":{"parameter":["Template:Item","damage"]},"text":"12"}},{"id":"speed","rule":{"bot":"Stats","name":"main"},"page":"List","change":{"from":{"parameter":["Template:Item","speed"]},"to":{"parameter":["Template:Item","speed"]},"text":"2"}}]}
2f0d6773 {"saving":{"batch":{"page":"List","verdicts":["applied","applied"],"steps":[{"move":{"rule":{"bot":"Stats","name":"main"},"change":{"from":{"parameter":["Template:Item","damage"]},"to":{"parameter":["Template:Item","damage"]},"text":"12"}},"undone":[]},{"move":{"rule":{"bot":"Stats","name":"main"},"change":{"from":{"parameter":["Template:Item","speed"]},"to":{"parameter":["Template:Item","speed"]},"text":"2"}},"undone":[]}],"left":[0,0],"page_id":0},"page_id":0,"base_revision":1,"mark":"queue edit f67a48a77584"}}
91080c1b {"saved":["List",2]}
d3c158ae {"submitted":[{"id":"speed","rule":{"bot":"Stats","name":"main"},"page":"List","change":{"from":{"parameter":["Template:Item","speed"]},"to":{"parameter":["Template:Item","speed"]},"text":"2"}}]}
f156bd73 {"reviewed":[0,3,[{"change":{"from":{"parameter":["Template:Item","speed"]},"to":{"parameter":["Template:Item","speed"]},"text":"2"},"revision":3,"user":"Pat"}]]}
6c164616 {"settled":{"page":"List","verdicts":[{"reverted":[3,"Pat"]}],"steps":[],"left":[0],"page_id":0}}
03732447 {"submitted":[{"id":"name","rule":{"bot":"Stats","name":"main"},"page":"List","change":{"from":{"parameter":["Template:Item","name"]},"to":{"parameter":["Template:Item","name"]},"text":"Hatchet"}}]}
