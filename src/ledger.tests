type Name = a | b | c

// The third rule has the first one's name, and the second has its bot.
table rule_of(name: Name) -> Rule {
  :a => Rule { bot: "Stats", name: "patch" }
  :b => Rule { bot: "Stats", name: "Patch" }
  :c => Rule { bot: "Sorter", name: "patch" }
}

fn request_of(id: Int, rule: Name, page: Name) -> Request {
  Request {
    id: "{id}",
    rule: rule_of(rule),
    page: page.name,
    change: changes.rename_link("A", "B"),
  }
}

type Fate = saved | not_saved | given_up

type Action =
  | submit(rule: Name, page: Name)
  | withdraw(rule: Name)
  | send(page: Name)
  | learn(page: Name, fate: Fate)

// The model is one list of all the waiting requests, in the order that they came.
data Row { request: Request, is_sent: Bool = false }

fn ended(reports: [Report]) -> List<(Request, Verdict)> {
  reports.map(report => (copy report.request, copy report.verdict))
}

fn play(actions: [Action]) {
  var ledger = Ledger.new(), rows = List<Row>()
  for id, action in actions {
    match action {
      :submit(rule, page) => {
        request = request_of(id, rule, page)
        rows.push(Row { request })
        expect ledger.apply(:submitted([request])).is_empty()
      }
      :withdraw(rule) => {
        taken = rows.filter(row => row.request.rule == rule_of(rule) and not row.is_sent)
        rows.retain(row => not taken.has(row))
        expect ended(ledger.apply(:withdrawn(rule_of(rule))))
          == taken.map(row => (copy row.request, Verdict.withdrawn))
      }
      :send(page) => {
        line = rows.filter(row => row.request.page == page.name)
        if line.is_empty() or line[0].is_sent { continue }
        for edit row in rows {
          if row.request.page == page.name { row.is_sent = true }
        }

        batch = Batch { page: page.name, verdicts: List.filled(line.size, Verdict.applied) }
        _ = ledger.apply(:saving(Save { batch, page_id: Int(page), base_revision: 1, mark: "" }))
      }
      :learn(page, fate) => {
        sent = rows.filter(row => row.request.page == page.name and row.is_sent)
        if sent.is_empty() { continue }
        if fate is :saved {
          rows.retain(row => not sent.has(row))
          expect ended(ledger.apply(:saved(page.name, 2)))
            == sent.map(row => (copy row.request, Verdict.applied))
        } else {
          for edit row in rows {
            if row.request.page == page.name { row.is_sent = false }
          }

          event: Event = if fate is :given_up {
            :given_up(page.name)
          } else {
            :not_saved(page.name)
          }

          expect ledger.apply(event).is_empty()
        }
      }
    }

    for page in Name.all {
      line = rows.map(row => copy row.request).filter(request => request.page == page.name)
      expect ledger.waiting.get(page.name).map(all => all.map(queued => copy queued.request))
        == if line.is_empty() { none } else { some(line) }
    }
  }
}

test "withdrawing agrees with a plain list of requests" (actions: List<Action>) { play(actions) }

test "a request in a save can only be withdrawn once that has failed" {
  play([
    :submit(:a, :a),
    :submit(:b, :a),
    :send(:a),
    :submit(:a, :b),
    :submit(:a, :a),
    :submit(:c, :a),
    :withdraw(:a),
    :learn(:a, each(Fate.all)),
    :withdraw(:a),
  ])
}
