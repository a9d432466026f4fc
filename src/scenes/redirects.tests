// A request finds a redirect in place of its page.
import server/scenarios { Peers, start_command, wait }
import ../fake_wiki { FakeWiki }
import ../helpers { set_damage }
import ../main {
  Kind, answer_to, doubtful, no_such_parameter, rename_mine, submit_all, unnecessary, with_queue,
  work_of,
}

with scenarios, Peers = FakeWiki {}

// The ways to begin a page with a link to Axe (tool), and whether the wiki takes each for a
// redirect.
table Opening | text: Str                              | is_redirect: Bool {
  usual       | "#REDIRECT [[Axe (tool)]]"             | true
  small       | "#redirect[[axe_(tool)]]"              | true
  spaced      | "\n\n#Redirect :\n[[ :Axe (tool) ]]"   | true
  section     | "#REDIRECT [[Axe (tool)#Stats|stats]]" | true
  late        | "See #REDIRECT [[Axe (tool)]]"         | false
  in_words    | "#Redirect readers to [[Axe (tool)]]"  | false
  commented   | "<!-- x -->#REDIRECT [[Axe (tool)]]"   | false
  untitled    | "#REDIRECT [[]] [[Axe (tool)]]"        | false
  unclosed    | "#REDIRECT [[Axe (tool)\n]]"           | false
}

type Holds = nothing | outdated | doubtful | result

fn redirect_to(title: Str) -> Text {
  "\"refused\",\"reason\":\"the page is a redirect to {title}\""
}

test "a request whose page is moved while it waits is refused" {
  with_queue(() => {
    Peers.write("Axe", `[[Old mine]] {{Item|damage=5}}`)
    submit_all([each(rename_mine(), set_damage("", "Axe", "7"))])
    running = start_command("run q --until-idle --saves-per-minute 1")
    wait(each(0s, 30s))  // It's moved before the page is checked, or before its turn to be saved.
    Peers.pages[0].title = "Axe (tool)"
    Peers.write("Axe", "#REDIRECT [[Axe (tool)]]")
    expect running.wait_for_exit(2m) == 0 and Peers.save_times.is_empty()
    expect running.stdout().ends_with("{redirect_to("Axe (tool)")}}\n")
  })
}

test "on a redirect, a request is only unnecessary if its result is there" {
  (opening, kind, holds) = (each(Opening.all), each(Kind.all), each(Holds.all))
  (outdated, up_to_date, line) = work_of(kind)
  (rest, expected): (Text, Text) = match holds {
    :outdated => (outdated, `"applied","revision":2`)
    :doubtful => (" {outdated}", doubtful)
    :result => (up_to_date, unnecessary)
    :nothing if opening.is_redirect => ("", redirect_to("Axe (tool)"))
    :nothing => ("", if kind is :value { no_such_parameter } else { unnecessary })
  }

  with_queue(() => {
    Peers.write("Axe", "{opening.text}\n{rest}")
    expect answer_to(line) == expected
  })
}

test "a redirect can be edited" {
  with_queue(() => {
    Peers.write("Axe", "#REDIRECT [[Old mine]]")
    expect answer_to(rename_mine()) == `"applied","revision":2`
    expect answer_to(rename_mine()) == unnecessary
      and Peers.text("Axe") == "#REDIRECT [[Deep mine]]"
  })
}
