// The wiki is down or busy, or turns down a page or the account.
import server/scenarios { Peers, run_command, set_peer, start_command, wait }
import ../fake_wiki { FakeWiki }
import ../helpers { rename }
import ../main { reported, submit_all, submit_for_pages, with_queue, work_on }

with scenarios, Peers = FakeWiki {}

const partial_block = `{"error":{"code":"blocked","blockinfo":{"blockid":7,"blockpartial":true}}}`
const denied = `{"error":{"code":"permissiondenied"}}`

// The ways in which a wiki turns down an edit of one page.
table Obstacle | answer: Str {
  protected    | `{"error":{"code":"protectedpage"}}`
  spam         | `{"error":{"code":"spamblacklist"}}`
  filter       | `{"error":{"code":"abusefilter-disallowed"}}`
  too_big      | `{"error":{"code":"contenttoobig"}}`
  captcha      | `{"edit":{"result":"Failure","captcha":{}}}`
  block        | partial_block
  no_access    | denied
  autoblock    | `{"error":{"code":"autoblocked","blockinfo":{"blockpartial":true}}}`
}

type Obstacles = List<Obstacle?> where it.size <= 6

// The ways in which a wiki keeps an account from editing any page.
type Lockout = saves_denied | reads_denied | blocked | email_unconfirmed

// What it may answer, instead of the account's rights.
table Evasion | answer: Str {
  lagging     | `{"error":{"code":"maxlag"}}`
  refusing    | denied
  no_rights   | `{"query":{"userinfo":{"id":7}}}`
  garbled     | "<html>"
}

type Evasions = List<Evasion> where it.size <= 3

// ## A wiki that's down or busy

test "requests outlast a wiki that's down" {
  with_queue(() => {
    set_peer("wiki", each(:down, :stall, :status(503), :status(429)))
    submit_all([rename("1", "Bow", "A", "B")])
    running = start_command("run q --until-idle")
    wait(3m)
    expect reported() == "1:waiting"
    set_peer("wiki", :ok)
    expect running.wait_for_exit(5m) == 0 and reported() == "1:refused"
  })
}

test "a busy wiki gets a rest" {
  with_queue(() => {
    Peers.write("Axe", "[[A]]")
    Peers.save_errors = [each("ratelimited", "maxlag", "readonly")]
    expect work_on([rename("1", "Axe", "A", "B")]) == "1:applied"
    expect Peers.save_times[1] - Peers.save_times[0] >= 1m
  })
}

// ## One page

test "all of a protected page's requests are refused, even if the wiki was busy at first" {
  with_queue(() => {
    Peers.write("Axe", "[[A]]")
    Peers.save_errors = ["protectedpage"]
    busy: Str? = each(none, "ratelimited", "maxlag", "readonly")
    if busy is some(code) { Peers.save_errors.insert(0, code) }
    expect work_on([rename("1", "Axe", "A", "B"), rename("2", "Axe", "A", "B")])
      == "1:refused 2:refused"
  })
}

test "a block from one page doesn't stop the work on the others" {
  with_queue(() => {
    submit_for_pages(2)
    Peers.refusals["P0"] = partial_block
    expect work_on([]) == ":applied :refused" and Peers.text("P1") == "[[B]]"
  })
}

test "whatever keeps the bot from some pages, just their requests are refused" (
  obstacles: Obstacles,
) {
  with_queue(() => {
    for page, obstacle in obstacles {
      Peers.write("P{page}", "[[A]]")
      if obstacle is some(known) { Peers.refusals["P{page}"] = known.answer }
    }

    pages = obstacles.size
    expected = List.filled_by(pages, page => if obstacles[page] is none {
      "{page}:applied"
    } else {
      "{page}:refused"
    })

    expect work_on(List.filled_by(pages, page => rename("{page}", "P{page}", "A", "B")))
      == expected.join(" ")
  })
}

test "an account that may edit is only denied that one page" {
  with_queue(() => {
    for page in 0..3 { Peers.write("P{page}", "[[A]]") }
    Peers.refusals["P1"] = denied
    expect work_on(List.filled_by(3, page => rename("{page}", "P{page}", "A", "B")))
      == "0:applied 1:refused 2:applied"
  })
}

test "a page that's denied is refused once the wiki says that the account may edit" (
  is_readable: Bool,
  evasions: Evasions,
) {
  with_queue(() => {
    submit_for_pages(2)
    Peers.wrong_rights = evasions.map(evasion => copy evasion.answer)
    if is_readable { Peers.refusals["P0"] = denied } else { Peers.unreadable.add("P0") }
    expect work_on([]) == ":applied :refused" and Peers.wrong_rights.is_empty()
  })
}

// ## The account

test "a bad token stops the worker, and refuses no request" {
  with_queue(() => {
    set_peer("wiki", :status(401))
    submit_all([rename("1", "Bow", "A", "B")])
    result = run_command("run q")
    expect result.exit_code == 3 and result.stderr.contains("doesn't accept this account")
    expect reported() == "1:waiting"
  })
}

test "a block from the whole wiki stops the worker, and refuses no request" {
  with_queue(() => {
    submit_for_pages(2)
    Peers.refusals["P0"] = partial_block.replace("true", "false")
    expect run_command("run q --until-idle").exit_code == 3 and reported() == ":waiting :waiting"
  })
}

test "a token that may not edit stops the worker, and a good one finishes the work" {
  with_queue(() => {
    submit_for_pages(3)
    Peers.may_edit = false
    result = run_command("run q --until-idle")
    expect result.exit_code == 3 and result.stderr.contains("doesn't accept this account")
    expect reported() == ":waiting :waiting :waiting"

    // No save is left unconfirmed, which would hold its page up for minutes.
    Peers.may_edit = true
    expect start_command("run q --until-idle").wait_for_exit(1m) == 0
    expect reported() == ":applied :applied :applied"
  })
}

test "whatever keeps the account from editing, no request is lost" (
  lockout: Lockout,
  evasions: Evasions,
) {
  with_queue(() => {
    submit_for_pages(2)
    Peers.wrong_rights = evasions.map(evasion => copy evasion.answer)
    Peers.may_edit = lockout is not :saves_denied | :reads_denied
    for page in ["P0", "P1"] {
      match lockout {
        :saves_denied => {}
        :reads_denied => _ = Peers.unreadable.add(page)
        :blocked => Peers.refusals[page] = `{"error":{"code":"blocked"}}`
        :email_unconfirmed => Peers.refusals[page] = `{"error":{"code":"confirmemail"}}`
      }
    }

    expect run_command("run q --until-idle").exit_code == 3 and reported() == ":waiting :waiting"
  })
}
