// Journals that earlier releases wrote still open, and mean what they did.
import server/scenarios { CommandResult, Peers, run_command, write_file }
import ../fake_wiki { FakeWiki }
import ../helpers { rename }
import ../main { add, add_speed, aim, answer_to, reported, unnecessary, with_queue, work_on }

with scenarios, Peers = FakeWiki {}

// An earlier release wrote this. P and Q took three turns on Axe, and P's fourth was unnecessary.
const old_fight: [u8] = embed "../samples/old_fight.journal"

// A release without the three fields wrote this. It set the damage and the speed, Pat reverted the
// speed, and a request for a new name is still waiting.
const old_values: [u8] = embed "../samples/old_values.journal"

// It has a revert on Axe, a stand-in on Weapons, a fight on Pick and a request that's waiting.
const three_pages: [u8] = embed "../samples/three_pages.journal"

test "a journal with a revert, a stand-in and a fight has the same reports" {
  with_queue(() => {
    write_file("q/wikiqueue.journal", three_pages)
    result = run_command("report q")
    expect result.exit_code == 0
    expect result.stdout.lines() == [
      `{"id":"1","bot":"Links","rule":"mines","page":"Axe","outcome":"applied","revision":4,"left":1}`,
      `{"id":"2","bot":"Links","rule":"mines","page":"Axe","outcome":"refused","reason":"Pat reverted this change in revision 5"}`,
      `{"id":"3","bot":"Stats","rule":"tiers","page":"Weapons","outcome":"unnecessary","reason":"a later request for this page undoes it"}`,
      `{"id":"4","bot":"Stats","rule":"tiers","page":"Weapons","outcome":"applied","revision":6}`,
      `{"id":"5","bot":"Stats","rule":"tiers","page":"Weapons","outcome":"applied","revision":6}`,
      `{"id":"6","bot":"Ann","rule":"damage","page":"Pick","outcome":"applied","revision":7}`,
      `{"id":"7","bot":"Bo","rule":"damage","page":"Pick","outcome":"applied","revision":8}`,
      `{"id":"8","bot":"Ann","rule":"damage","page":"Pick","outcome":"applied","revision":9}`,
      `{"id":"9","bot":"Bo","rule":"damage","page":"Pick","outcome":"applied","revision":10}`,
      `{"id":"10","bot":"Ann","rule":"damage","page":"Pick","outcome":"applied","revision":11}`,
      `{"id":"11","bot":"Bo","rule":"damage","page":"Pick","outcome":"refused","reason":"this rule is suspended, since it and Ann/damage kept reversing each other"}`,
      `{"id":"12","bot":"Sorter","rule":"tools","page":"Axe","outcome":"waiting"}`,
    ]
  })
}

test "a rule that's suspended in such a journal can be resumed once, and its rival stays suspended" {
  with_queue(() => {
    write_file("q/wikiqueue.journal", three_pages)
    expect run_command("resume q Bo damage") == CommandResult { exit_code: 0 }
    listed = `{"bot":"Ann","rule":"damage","rival_bot":"Bo","rival_rule":"damage"}` + "\n"
    expect run_command("suspended q") == CommandResult { exit_code: 0, stdout: listed }
    again = run_command("resume q Bo damage")
    expect again.exit_code == 1 and again.stdout == "" and again.stderr.contains("suspended")
  })
}

test "a journal that's damaged before its last record has no report" {
  with_queue(() => {
    start = three_pages.utf8_lossy().lines()[..3].map(record => "{record}\n")
    write_file(
      "q/wikiqueue.journal",
      start[0].replace("Old mine", "Odd mine") + start[1..].join(""),
    )
    result = run_command("report q")
    expect result.exit_code == 3 and result.stdout == "" and result.stderr.contains("damaged")
  })
}

test "an old journal has the same reports, and its fight goes on from where it was" {
  with_queue(() => {
    for title in ["X", "Y", "X", "Y"] { Peers.write("Axe", "[[{title}]]\n [[X]]") }
    write_file("q/wikiqueue.journal", old_fight)
    expect run_command("report q").stdout.lines() == [
      `{"id":"X","bot":"P","rule":"main","page":"Axe","outcome":"applied","revision":2}`,
      `{"id":"Y","bot":"Q","rule":"main","page":"Axe","outcome":"applied","revision":3}`,
      `{"id":"X","bot":"P","rule":"main","page":"Axe","outcome":"applied","revision":4}`,
      `{"id":"X","bot":"P","rule":"main","page":"Axe","outcome":` + unnecessary + "}",
    ]

    (p, q) = (rename("", "Axe", "X", "Y", bot: "P"), rename("", "Axe", "Y", "X", bot: "Q"))
    expect work_on([q]) == ":applied" and run_command("suspended q").stdout == ""
    expect work_on([p]) == ":applied" and run_command("suspended q").stdout.lines().size == 2
  })
}

test "an old journal's requests, reverts and watched values hold for aimed requests too" {
  with_queue(() => {
    for stats in ["damage=5|speed=1", "damage=12|speed=2", "damage=12|speed=1", "speed=1"] {
      Peers.write("List", "\{\{Item|name=Axe|{stats}}}")
    }

    write_file("q/wikiqueue.journal", old_values)
    expect reported() == "damage:applied name:waiting speed:applied speed:refused"
    expect work_on([]) == "name:applied"
    hatchet = `"where":{"name":"Hatchet"}`
    expect answer_to(add_speed(hatchet)).contains("Pat reverted this change in revision 3")
    expect answer_to(aim("12", "{hatchet},{add}"))
      .contains("Pat reverted this change in revision 4")
  })
}
