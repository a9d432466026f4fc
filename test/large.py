#!/usr/bin/env python3
# Runs pages of MediaWiki's largest size, 2 MB, and long queues through the built program.
import time

import little_wiki as wiki

largest = 2 << 20
wiki.serve()


def check(name, requests, outcome, overwritten=0):
    start = time.monotonic()
    assert wiki.work_on(requests) == ["unnecessary"] * overwritten + [outcome] * (len(requests) - overwritten), name
    print(f"{name}: {time.monotonic() - start:.1f} s")


row = "{{{{Item|name=[[Item {0}]]|damage={0}|notes=Found in the old mine. <code>[[Item {0}]]</code>}}}}\n"
rows = "".join(row.format(number) for number in range(20_000))
wiki.write("List", rows)
check("100 renames on a full page", [wiki.rename("List", f"Item {n}", f"Thing {n}") for n in range(100)], "applied")
assert wiki.text_of("List").count("[[Thing") == 100 and len(wiki.histories["List"]) == 2

wiki.write("List", rows)
for number in range(30):
    wiki.write("List", f"{rows}{number}")
check("a revert under 30 full revisions", [wiki.rename("List", "Item 0", "Thing 0")], "refused")

wiki.write("Index", "".join(f"* [[Item {number}]]\n" for number in range(2000)))
check("2,000 renames in one edit", [wiki.rename("Index", f"Item {n}", f"Thing {n}") for n in range(2000)], "applied")

wiki.write("Box", "{{Item" + "".join(f"|p{number}=[[Item {number}]]" for number in range(500)) + "}}")
renames = [wiki.rename("Box", f"Item {n}", f"Thing {n}") for n in range(500)]
values = [wiki.set_value("Box", f"p{n}", f"[[Part {n}]]") for n in range(500)]
check("500 renames that values overwrite", renames + values, "applied", overwritten=500)



def arsenal(size, damages):
    return "".join(f"{{{{Item|id={n}|name=Blade {n}|tier={n % 2}|damage={damages.get(n, 5)}}}}}\n" for n in range(size))


def aim_at(page, rows, parameter, value, **more):
    return [wiki.set_value(page, parameter, value, where={"name": f"Blade {n}", "tier": str(n % 2)}, **more) for n in rows]


wiki.write("Arsenal", arsenal(2000, {}))
check("500 of 2,000 rows", aim_at("Arsenal", range(500), "damage", "12", expect="5"), "applied")
damages = dict.fromkeys(range(500), 12)
assert wiki.text_of("Arsenal") == arsenal(2000, damages) and len(wiki.histories["Arsenal"]) == 2
for number in range(1000, 1050):
    damages[number] = 6
    wiki.write("Arsenal", arsenal(2000, damages))
check("the same rows, 50 edits later", aim_at("Arsenal", range(500), "damage", "13", expect="12"), "applied")
assert wiki.text_of("Arsenal") == arsenal(2000, damages | dict.fromkeys(range(500), 13))

wiki.write("Armory", arsenal(33_000, {}))
everywhere = [wiki.set_value("Armory", "speed", "1", add=True)]
overwritten = aim_at("Armory", range(20), "damage", "7")
check("a new stat on a full page", overwritten + everywhere + aim_at("Armory", range(20), "damage", "9"), "applied", 20)
assert wiki.text_of("Armory") == arsenal(33_000, dict.fromkeys(range(20), 9)).replace("}}", "|speed=1}}")

wiki.write("Forge", arsenal(33_000, {}))
odd_rows = [wiki.set_value("Forge", "damage", "9", where={"tier": "1"}), wiki.set_value("Forge", "tier", "2")]
check("half a full page, picked by a tier that then changes", odd_rows, "applied")
wiki.write("Forge", arsenal(33_000, {}))
check("and its rollback", [wiki.set_value("Forge", "damage", "9", where={"id": "32999"})], "refused")
check("and the other half", [wiki.set_value("Forge", "damage", "9", where={"tier": "0"})], "applied")

wiki.write("Nest", "{{Item|x=" * 100_000 + "}}" * 100_000)
check("a new stat in deep nesting", [wiki.set_value("Nest", "speed", "1", add=True)], "applied")
wiki.write("Nest", wiki.text_of("Nest").replace("|speed=1", "", 1))
check("and its revert", [wiki.set_value("Nest", "speed", "1", add=True)], "refused")

cells = "".join(f"\n  <td>[[Item {number % 10}]]</td>" for number in range(90_000))
wiki.write("Table", f"[[Item 0]]{cells}")
check("a full page of doubtful places", [wiki.rename("Table", f"Item {n}", f"Thing {n}") for n in range(1, 10)], "refused")
check("one sure place among them", [wiki.rename("Table", "Item 0", "Thing 0")], "applied")
assert wiki.text_of("Table") == f"[[Thing 0]]{cells}" and wiki.command("report", "queue")[-1]["left"] == 9000
wiki.write("Table", wiki.text_of("Table").replace("\n  ", "\n").replace("td>", "th>"))
check("all of them cleared up", [wiki.rename("Table", "Item 0", "Thing 0")], "applied")
assert wiki.text_of("Table").count("[[Thing 0]]") == 9001

# A vandal's page mustn't hold up the queue.
brackets = [("{{a|", "}}"), ("{{a", "}}"), ("{{a|b", "=}}"), ("[[a", "]]"), ("[[a#", "]]"), ("{", "}"), ("{{", "")]
brackets += [("{{a|{\n ", "}}"), ("[[a]\n ", "]]"), ("{{a\n<!---->", "}}")]
tags = [("<ref>", ""), ("<ref>", "</ref>"), ("<code>", "</code>"), ("<!---->", ""), ("<pre>", "</"), ("\n {{", ""), ("{{<!---->", "}}")]
tags += [("<pre>", ""), ("<pre ", ""), ("<ref ", ""), ("<code>", ""), ("{{code|", "}}"), ("\n [[A]]", "")]
tags += [("<x ", ""), ("<x>", "</x>"), ("{{a|<x>", "</x>}}"), ("{{a|<x>|}}", "</x>")]
for number, (opening, closing) in enumerate(brackets + tags):
    depth = largest // len(opening + closing) - 5
    wiki.write(f"Mess {number}", "[[A]]\n" + opening * depth + closing * depth)
check("deep nesting", [wiki.rename(f"Mess {n}", "A", "B") for n in range(len(brackets + tags))], "applied")

check("100,000 requests", [wiki.rename(f"Gone {n % 2000}", f"A{n}", "B") for n in range(100_000)], "refused")
