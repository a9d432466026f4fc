// A small MediaWiki, for the tests that run the whole program.
import diff
import json
import url
import server/scenarios { FakeResponse, PeerRequest, Peers }

pub data Revision { id: Int, user: Text, text: Text, summary: Text = "", is_hidden: Bool = false }

// A page's id is its position in `pages`.
pub data Page { title: Text, revisions: List<Revision> = [] }

pub shared type FakeWiki {
  pub pages: List<Page> = [],
  pub last_revision: Int = 0,
  pub save_times: List<MonotonicTime> = [],
  // Each save is preceded by one of these texts, which a person writes just before it.
  pub interruptions: List<Text> = [],
  // Each save fails with one of these codes.
  pub save_errors: List<Text> = [],
  // Every save of one of these pages gets this answer.
  pub refusals: Map<Text, Text> = Map(),
  // Without this right, all the remaining saves get permissiondenied.
  pub may_edit: Bool = true,
  // Each question about the account's rights gets one of these answers instead.
  pub wrong_rights: List<Text> = [],
  // Every read of one of these pages gets permissiondenied.
  pub unreadable: Set<Text> = Set(),
  pub saves_to_ignore: Int = 0,
  pub last_ignored: Text = "",
  // A person writes this text just before the next time that a history is read.
  pub before_history: Text? = none,
  pub answers_to_lose: Int = 0,
  pub save_delay: Duration = 0s,
}

// It has a namespace of its own, Guide, whose name ignores case, as does the letter after it.
fn FakeWiki.id_of(self, written: Str) -> Int? {
  (prefix, rest) = written.cut(':')
  title = if prefix.equals_no_case_ascii("Guide") and rest is some(name) {
    "Guide:{name[..1].upper_ascii()}{name[1..]}"
  } else {
    copy written
  }

  @pages.find_where(page => page.title == title)
}

// A person's edit, which creates the page if need be.
pub fn FakeWiki.write(edit self, title: Str, text: Str) {
  if @id_of(title) is none { @pages.push(Page { title }) }
  @add_revision(@id_of(title) else panic("it was just made"), "Pat", text, "")
}

fn FakeWiki.add_revision(edit self, id: Int, user: Str, text: Str, summary: Str) {
  @last_revision += 1
  @pages[id].revisions.push(Revision { id: @last_revision, user, text, summary })
}

pub fn FakeWiki.history(self, title: Str) -> List<Revision> {
  @pages[@id_of(title) else panic("there's no such page")].revisions
}

pub fn FakeWiki.text(self, title: Str) -> Text { @history(title).last()?.text else "" }

pub fn FakeWiki.bot_edits(self, title: Str) -> Int {
  @history(title).count(each => each.user == "Queue")
}

pub FakeWiki is Peers {
  fn respond(edit self, request: PeerRequest) -> FakeResponse {
    expect request.route[1..] == ["api.php"]
    expect request.header("authorization") == "Bearer placeholder-token"
    expect request.query.get("assert") == "user" and request.query.get("maxlag") == "5"
    if request.route[0] == "POST" { return @post(request) }

    body = if request.query.get("meta") == "tokens" {
      `{"query":{"tokens":{"csrftoken":"t+\\"}}}`
    } else if request.query.get("meta") == "userinfo" {
      expect request.query.get("uiprop") == "rights"
      @rights()
    } else if request.query.get("titles") is some(title) {
      @latest(title)
    } else {
      id = request.query.get("pageids")?.to_int() else panic("an unknown call")
      if @before_history.take() is some(text) { @add_revision(id, "Pat", text, "") }
      @older(id, request.query.get("rvcontinue")?.to_int() else @pages[id].revisions.size)
    }

    FakeResponse { body }
  }
}

fn FakeWiki.rights(edit self) -> Text {
  if not @wrong_rights.is_empty() { return @wrong_rights.remove(0) }
  more = if @may_edit { `,"edit"` } else { "" }
  `{"query":{"userinfo":{"id":7,"name":"Queue","rights":["read","editmyoptions"` + more + "]}}}"
}

fn FakeWiki.post(edit self, request: PeerRequest) -> FakeResponse {
  @save_times.push(Clock.monotonic())  // A simulation can set the wall clock back.
  if @saves_to_ignore > 0 {
    @saves_to_ignore -= 1
    @last_ignored = request.body
    return FakeResponse { status: 504 }
  }

  body = @save(request.body)
  if @answers_to_lose == 0 { return FakeResponse { body, delay_ms: @save_delay.ms() } }
  @answers_to_lose -= 1
  FakeResponse { status: 0 }
}

pub fn FakeWiki.act_on_ignored_save(edit self) { _ = @save(@last_ignored) }

fn field(form: Str, name: Str) -> Text {
  url.find_param(form, name) else panic("a field is missing")
}

fn number(form: Str, name: Str) -> Int {
  field(form, name).to_int() else panic("it isn't a number")
}

fn error(code: Str) -> Text { "\{\"error\":\{\"code\":\"{code}\"}}" }

// As the real one does, it merges a save with the edits that came after its base, if it can.
fn FakeWiki.save(edit self, form: Str) -> Text {
  expect field(form, "token") == `t+\` and field(form, "bot") == "1"
  id = number(form, "pageid")
  if not @interruptions.is_empty() { @add_revision(id, "Pat", @interruptions.remove(0), "") }
  if @refusals.get(@pages[id].title) is some(answer) { return answer }
  if not @may_edit { return error("permissiondenied") }
  if not @save_errors.is_empty() { return error(@save_errors.remove(0)) }

  revisions = copy @pages[id].revisions
  base = revisions.first_where(each => each.id == number(form, "baserevid"))
    else return error("nosuchrevid")
  current = revisions[revisions.size - 1].text
  merged =
    diff.merge(base.text, field(form, "text"), current).text() else return error("editconflict")
  if merged == current.bytes { return `{"edit":{"result":"Success","nochange":true}}` }

  @add_revision(id, "Queue", merged.utf8_lossy(), field(form, "summary"))
  "\{\"edit\":\{\"result\":\"Success\",\"newrevid\":{@last_revision}}}"
}

fn FakeWiki.latest(self, title: Str) -> Text {
  if @unreadable.has(title) { return error("permissiondenied") }
  id = @id_of(title) else return `{"query":{"pages":[{"missing":true}]}}`
  revisions = @pages[id].revisions
  "\{\"query\":{@page_json(id, revisions.last_items(1))}}"
}

// Lists the revisions before a position, newest first. Two at a time makes the program ask for
// more.
fn FakeWiki.older(self, id: Int, end: Int) -> Text {
  start = max(end - 2, 0)
  more = if start > 0 { "\"continue\":\{\"rvcontinue\":\"{start}\"}," } else { "" }
  "\{{more}\"query\":{@page_json(id, @pages[id].revisions[start..end].reversed())}}"
}

fn FakeWiki.page_json(self, id: Int, revisions: [Revision]) -> Text {
  model = if @pages[id].title.starts_with("Module:") { "Scribunto" } else { "wikitext" }
  listed = revisions.map(revision => {
    if revision.is_hidden {
      return json.object()
        .put("revid", revision.id)
        .put("userhidden", true)
        .put("commenthidden", true)
        .raw("slots", `{"main":{"texthidden":true}}`)
        .finish()
    }

    slot = json.object().put("contentmodel", model).put("content", revision.text)
    json.object()
      .put("revid", revision.id)
      .put("user", revision.user)
      .put("comment", revision.summary)
      .raw("slots", json.object().raw("main", slot.finish()).finish())
      .finish()
  })

  page = json.object().put("pageid", id).raw_list("revisions", listed).finish()
  json.object().raw_list("pages", [page]).finish()
}
