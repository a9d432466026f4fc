import ./helpers { request_for }

type Name = a | b | c

// The third rule has the first one's name, and the second has its bot.
table rule_of(name: Name) -> Rule {
  :a => Rule { bot: "Stats", name: "patch" }
  :b => Rule { bot: "Stats", name: "Patch" }
  :c => Rule { bot: "Sorter", name: "patch" }
}

fn request_of(id: Int, rule: Name, page: Name) -> Request {
  request = request_for(changes.rename_link("A", "B"))
  Request { ..request, id: "{id}", rule: rule_of(rule), page: page.name }
}

type Fate = saved | not_saved | given_up

type Action =
  | submit(rule: Name, page: Name)
  | withdraw(rule: Name)
  | look_at(page: Name)
  | settle(page: Name)
  | send(page: Name)
  | learn(page: Name, fate: Fate)

// The model is one list of all the waiting requests, in the order that they came.
data Row { request: Request, is_sent: Bool = false }

// What a worker made of a page's requests. It's spoiled once any request there is withdrawn.
data Look { batch: Batch, rows: List<Row>, is_spoiled: Bool = false }

// Each request gets a verdict of its own, so it shows if one goes to another.
fn verdict_for(row: Row) -> Verdict { :wiki_refused(row.request.id) }

fn ended(reports: [Report]) -> List<(Request, Verdict)> {
  reports.map(report => (copy report.request, copy report.verdict))
}

fn play(actions: [Action]) {
  var ledger = Ledger.new(), rows = List<Row>(), looks = Map<Name, Look>()
  for id, action in actions {
    match action {
      :submit(rule, page) => {
        request = request_of(id, rule, page)
        rows.push(Row { request })
        expect ledger.apply(:submitted([request])).is_empty()
      }
      :withdraw(rule) => {
        taken = rows.filter(row => row.request.rule == rule_of(rule) and not row.is_sent)
        expect ledger.can_withdraw(rule_of(rule)) == not taken.is_empty()
        rows.retain(row => not taken.has(row))
        for page, edit look in looks {
          if taken.any(row => row.request.page == page.name) { look.is_spoiled = true }
        }

        expect ended(ledger.apply(:withdrawn(rule_of(rule))))
          == taken.map(row => (copy row.request, Verdict.withdrawn))
      }
      :look_at(page) => {
        line = rows.filter(row => row.request.page == page.name)
        if line.is_empty() or line[0].is_sent { continue }
        verdicts = line.map(row => verdict_for(row))
        batch = Batch { page: page.name, withdrawals: ledger.withdrawals_from(page.name), verdicts }
        looks[page] = Look { batch, rows: line }
      }
      :settle(page) => {
        look = looks.swap_remove(page) else continue
        judged = look.rows.filter(_ => not look.is_spoiled)
        rows.retain(row => not judged.has(row))
        expect ended(ledger.apply(:settled(look.batch)))
          == judged.map(row => (copy row.request, verdict_for(row)))
      }
      :send(page) => {
        look = looks.swap_remove(page) else continue
        for edit row in rows {
          if look.rows.has(row) and not look.is_spoiled { row.is_sent = true }
        }

        save = Save { batch: look.batch, page_id: Int(page), base_revision: 1, mark: "" }
        expect ledger.apply(:saving(save)).is_empty()
        expect ledger.unconfirmed.has(page.name) == not look.is_spoiled
      }
      :learn(page, fate) => {
        sent = rows.filter(row => row.request.page == page.name and row.is_sent)
        if sent.is_empty() { continue }
        if fate is :saved {
          rows.retain(row => not sent.has(row))
          expect ended(ledger.apply(:saved(page.name, 2)))
            == sent.map(row => (copy row.request, verdict_for(row)))
        } else {
          for edit row in rows {
            if row.request.page == page.name { row.is_sent = false }
          }

          event: Event = if fate is :given_up {
            :given_up(page.name)
          } else {
            :not_saved(page.name)
          }

          expect ledger.apply(event).is_empty()
        }
      }
    }

    for page in Name.all {
      line = rows.map(row => copy row.request).filter(request => request.page == page.name)
      expect ledger.waiting.get(page.name).map(all => all.map(queued => copy queued.request))
        == if line.is_empty() { none } else { some(line) }
    }
  }
}

test "withdrawing agrees with a plain list of requests" (actions: List<Action>) { play(actions) }

test "a request in a save can only be withdrawn once that has failed" {
  play([
    :submit(:a, :a),
    :submit(:b, :a),
    :look_at(:a),
    :send(:a),
    :submit(:a, :b),
    :submit(:a, :a),
    :submit(:c, :a),
    :withdraw(:a),
    :learn(:a, each(Fate.all)),
    :withdraw(:a),
  ])
}

test "verdicts count for nothing if a withdrawal from their page got in first" {
  ending = each(Action.settle(:a), Action.send(:a))
  play([
    :submit(:a, :a),
    :submit(:b, :a),
    :submit(:c, :b),
    :look_at(:a),
    :withdraw(each(Name.all)),
    :submit(:a, :a),
    ending,
    :look_at(:a),
    ending,
    :learn(:a, :saved),
  ])
}
