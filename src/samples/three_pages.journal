c1a555ec {"submitted":[{"id":"1","rule":{"bot":"Links","name":"mines"},"page":"Axe","change":{"from":{"link":"Old mine"},"to":{"link":"Deep mine"},"text":"Deep mine"}}]}
e840a20c {"saving":{"batch":{"page":"Axe","withdrawals":0,"verdicts":["applied"],"steps":[{"move":{"rule":{"bot":"Links","name":"mines"},"change":{"from":{"link":"Old mine"},"to":{"link":"Deep mine"},"text":"Deep mine"}},"undone":[],"excepted":[],"only_lifts_exceptions":false}],"left":[1],"page_id":1,"stand_ins":[]},"page_id":1,"base_revision":1,"mark":"queue edit 432269c92845"}}
9af0fda2 {"saved":["Axe",4]}
e8ebe389 {"submitted":[{"id":"2","rule":{"bot":"Links","name":"mines"},"page":"Axe","change":{"from":{"link":"Old mine"},"to":{"link":"Deep mine"},"text":"Deep mine"}}]}
ddbe60e2 {"reviewed":[1,5,[{"change":{"from":{"link":"Old mine"},"to":{"link":"Deep mine"},"text":"Deep mine"},"revision":5,"user":"Pat","only_bars_adding":false}]]}
6421fbc0 {"settled":{"page":"Axe","withdrawals":0,"verdicts":[{"reverted":[5,"Pat"]}],"steps":[],"left":[1],"page_id":1,"stand_ins":[]}}
e09eed16 {"submitted":[{"id":"3","rule":{"bot":"Stats","name":"tiers"},"page":"Weapons","change":{"from":{"parameter":["Template:Item","tier"]},"to":{"parameter":["Template:Item","tier"]},"text":"2","aim":{"conditions":[{"name":"id","value":"1"}],"adds":false}}},{"id":"4","rule":{"bot":"Stats","name":"tiers"},"page":"Weapons","change":{"from":{"parameter":["Template:Item","damage"]},"to":{"parameter":["Template:Item","damage"]},"text":"9","aim":{"conditions":[{"name":"tier","value":"2"}],"adds":false}}},{"id":"5","rule":{"bot":"Stats","name":"tiers"},"page":"Weapons","change":{"from":{"parameter":["Template:Item","tier"]},"to":{"parameter":["Template:Item","tier"]},"text":"3","aim":{"conditions":[{"name":"id","value":"1"}],"adds":false}}}]}
015f4a06 {"saving":{"batch":{"page":"Weapons","withdrawals":0,"verdicts":["superseded","applied","applied"],"steps":[{"move":{"rule":{"bot":"Stats","name":"tiers"},"change":{"from":{"parameter":["Template:Item","tier"]},"to":{"parameter":["Template:Item","tier"]},"text":"2","aim":{"conditions":[{"name":"id","value":"1"}],"adds":false}}},"undone":[],"excepted":[],"only_lifts_exceptions":false},{"move":{"rule":{"bot":"Stats","name":"tiers"},"change":{"from":{"parameter":["Template:Item","damage"]},"to":{"parameter":["Template:Item","damage"]},"text":"9","aim":{"conditions":[{"name":"tier","value":"2"}],"adds":false}}},"undone":[],"excepted":[],"only_lifts_exceptions":false},{"move":{"rule":{"bot":"Stats","name":"tiers"},"change":{"from":{"parameter":["Template:Item","tier"]},"to":{"parameter":["Template:Item","tier"]},"text":"3","aim":{"conditions":[{"name":"id","value":"1"}],"adds":false}}},"undone":[{"rule":{"bot":"Stats","name":"tiers"},"change":{"from":{"parameter":["Template:Item","tier"]},"to":{"parameter":["Template:Item","tier"]},"text":"2","aim":{"conditions":[{"name":"id","value":"1"}],"adds":false}}}],"excepted":[],"only_lifts_exceptions":false}],"left":[0,0,0],"page_id":2,"stand_ins":[{"from":{"parameter":["Template:Item","damage"]},"to":{"parameter":["Template:Item","damage"]},"text":"9","aim":{"conditions":[{"name":"id","value":"1"}],"adds":false}}]},"page_id":2,"base_revision":2,"mark":"queue edit 74d918233670"}}
c1e7af16 {"saved":["Weapons",6]}
197b0c30 {"submitted":[{"id":"6","rule":{"bot":"Ann","name":"damage"},"page":"Pick","change":{"from":{"parameter":["Template:Item","damage"]},"to":{"parameter":["Template:Item","damage"]},"text":"5"}}]}
ee32c781 {"saving":{"batch":{"page":"Pick","withdrawals":0,"verdicts":["applied"],"steps":[{"move":{"rule":{"bot":"Ann","name":"damage"},"change":{"from":{"parameter":["Template:Item","damage"]},"to":{"parameter":["Template:Item","damage"]},"text":"5"}},"undone":[],"excepted":[],"only_lifts_exceptions":false}],"left":[0],"page_id":3,"stand_ins":[]},"page_id":3,"base_revision":3,"mark":"queue edit 262b0f05c6dc"}}
0338b72e {"saved":["Pick",7]}
8d906524 {"submitted":[{"id":"7","rule":{"bot":"Bo","name":"damage"},"page":"Pick","change":{"from":{"parameter":["Template:Item","damage"]},"to":{"parameter":["Template:Item","damage"]},"text":"6"}}]}
e1330bd1 {"reviewed":[3,7,[]]}
b9f18d6b {"saving":{"batch":{"page":"Pick","withdrawals":0,"verdicts":["applied"],"steps":[{"move":{"rule":{"bot":"Bo","name":"damage"},"change":{"from":{"parameter":["Template:Item","damage"]},"to":{"parameter":["Template:Item","damage"]},"text":"6"}},"undone":[{"rule":{"bot":"Ann","name":"damage"},"change":{"from":{"parameter":["Template:Item","damage"]},"to":{"parameter":["Template:Item","damage"]},"text":"5"}}],"excepted":[],"only_lifts_exceptions":false}],"left":[0],"page_id":3,"stand_ins":[]},"page_id":3,"base_revision":7,"mark":"queue edit 5da304d3d454"}}
4f99ed82 {"saved":["Pick",8]}
bb6ea332 {"submitted":[{"id":"8","rule":{"bot":"Ann","name":"damage"},"page":"Pick","change":{"from":{"parameter":["Template:Item","damage"]},"to":{"parameter":["Template:Item","damage"]},"text":"5"}}]}
077cef63 {"reviewed":[3,8,[]]}
14f0959f {"saving":{"batch":{"page":"Pick","withdrawals":0,"verdicts":["applied"],"steps":[{"move":{"rule":{"bot":"Ann","name":"damage"},"change":{"from":{"parameter":["Template:Item","damage"]},"to":{"parameter":["Template:Item","damage"]},"text":"5"}},"undone":[{"rule":{"bot":"Bo","name":"damage"},"change":{"from":{"parameter":["Template:Item","damage"]},"to":{"parameter":["Template:Item","damage"]},"text":"6"}}],"excepted":[],"only_lifts_exceptions":false}],"left":[0],"page_id":3,"stand_ins":[]},"page_id":3,"base_revision":8,"mark":"queue edit 58b7a46ccd96"}}
ead87ffc {"saved":["Pick",9]}
d38ac184 {"submitted":[{"id":"9","rule":{"bot":"Bo","name":"damage"},"page":"Pick","change":{"from":{"parameter":["Template:Item","damage"]},"to":{"parameter":["Template:Item","damage"]},"text":"6"}}]}
e84c847a {"reviewed":[3,9,[]]}
461d4bc2 {"saving":{"batch":{"page":"Pick","withdrawals":0,"verdicts":["applied"],"steps":[{"move":{"rule":{"bot":"Bo","name":"damage"},"change":{"from":{"parameter":["Template:Item","damage"]},"to":{"parameter":["Template:Item","damage"]},"text":"6"}},"undone":[{"rule":{"bot":"Ann","name":"damage"},"change":{"from":{"parameter":["Template:Item","damage"]},"to":{"parameter":["Template:Item","damage"]},"text":"5"}}],"excepted":[],"only_lifts_exceptions":false}],"left":[0],"page_id":3,"stand_ins":[]},"page_id":3,"base_revision":9,"mark":"queue edit 1a7f8917580c"}}
8e2ac0dd {"saved":["Pick",10]}
9c659f12 {"submitted":[{"id":"10","rule":{"bot":"Ann","name":"damage"},"page":"Pick","change":{"from":{"parameter":["Template:Item","damage"]},"to":{"parameter":["Template:Item","damage"]},"text":"5"}}]}
6aeed825 {"reviewed":[3,10,[]]}
8e0c9d7a {"saving":{"batch":{"page":"Pick","withdrawals":0,"verdicts":["applied"],"steps":[{"move":{"rule":{"bot":"Ann","name":"damage"},"change":{"from":{"parameter":["Template:Item","damage"]},"to":{"parameter":["Template:Item","damage"]},"text":"5"}},"undone":[{"rule":{"bot":"Bo","name":"damage"},"change":{"from":{"parameter":["Template:Item","damage"]},"to":{"parameter":["Template:Item","damage"]},"text":"6"}}],"excepted":[],"only_lifts_exceptions":false}],"left":[0],"page_id":3,"stand_ins":[]},"page_id":3,"base_revision":10,"mark":"queue edit b6f3c014f92e"}}
2b6b52a3 {"saved":["Pick",11]}
7cbd7f73 {"submitted":[{"id":"11","rule":{"bot":"Bo","name":"damage"},"page":"Pick","change":{"from":{"parameter":["Template:Item","damage"]},"to":{"parameter":["Template:Item","damage"]},"text":"6"}}]}
c48dec86 {"settled":{"page":"Pick","withdrawals":0,"verdicts":[{"suspended":{"bot":"Ann","name":"damage"}}],"steps":[],"left":[],"stand_ins":[]}}
1a46b40c {"submitted":[{"id":"12","rule":{"bot":"Sorter","name":"tools"},"page":"Axe","change":{"from":{"category":"Category:Tools"},"to":{"category":"Category:Weapons"},"text":"Weapons"}}]}
