// The wiki, through MediaWiki's Action API.
import error
import json
import settings
import web

pub type Wiki { api: web.Client }

// The token goes only to this URL's host, and no other code can read it.
pub fn from_settings() -> Wiki {
  url = settings.url("WIKI_URL") else fail error.other("WIKI_URL isn't set")
  Wiki { api: web.Client { ..client_for(url), auth: web.bearer_from_env("WIKI_TOKEN", url) } }
}

// With `assert`, an expired token can't lead to an anonymous edit. With `maxlag`, an overloaded
// wiki turns us away before its readers.
fn client_for(url: Url) -> web.Client {
  web.Client {
    site: web.site("{url}?format=json&formatversion=2&assert=user&maxlag=5"),
    timeout: 30s,
    headers: [("user-agent", "wikiqueue/1.0")],
  }
}

pub type Trouble =
  // The wiki didn't do it, and may be asked again after this time.
  | busy(LogLine, Duration)
  // There's no telling whether the wiki did it.
  | no_answer(LogLine)
  // The account may do nothing until an operator sees to it.
  | locked_out(code: Text)
  // The wiki won't do it for this page.
  | refused(code: Text)

pub Trouble is Shown {
  fn text(self) -> LogLine {
    match self {
      :busy(why, _) => "the wiki is unavailable: {why}"
      :no_answer(why) => "the wiki gave no clear answer: {why}"
      :locked_out(code) => "the wiki doesn't accept this account: {code}"
      :refused(code) => "the wiki refused: {code}"
    }
  }
}

// Only this module can make a Page, so its text is always that of its revision. `id` stays the same
// when a page is moved.
pub type Page { pub readonly id: Int, pub readonly revision: Int, pub readonly text: Text }

pub type Lookup = found(Page) | missing | not_wikitext | forbidden(code: Text)

// Returns the latest revision. A redirect isn't followed.
pub fn Wiki.read(self, title: Str) -> Lookup fails Trouble {
  answer = @get(
    "?action=query&prop=revisions&rvprop=ids%7Ccontent&rvslots=main&titles={title}"
  ) catch :refused(code) {
    return :forbidden(code)
  }

  lookup_in(answer.at("query")) catch e { fail Trouble.no_answer("{e}") }
}

fn lookup_in(query: json.Node) -> Lookup {
  page = query.at("pages").item(0)
  if query.at("interwiki").has_value() or is_absent(page) { return :missing }

  revision = page.at("revisions").item(0)
  revision_id = revision.at("revid").int()
  slot = revision.at("slots").at("main")
  if slot.at("texthidden").as_bool() == true or slot.at("contentmodel").text() != "wikitext" {
    return :not_wikitext
  }

  :found(Page {
    id: page.at("pageid").int(),
    revision: revision_id,
    text: slot.at("content").text(),
  })
}

fn is_absent(page: json.Node) -> Bool {
  page.at("missing").has_value() or page.at("invalid").has_value() or page.at("special").has_value()
}

// Administrators can hide a revision's author, summary or text.
pub data Revision { id: Int, user: Text?, summary: Text?, text: Text? }

// Passes a page's revisions to `handle`, newest first, down to `oldest`. If that one has been
// deleted, it goes on to the one before. A page that's been deleted has none.
pub fn Wiki.history(self, page_id: Int, oldest: Int, handle: fn(take Revision)) fails Trouble {
  query: Url =
    "?action=query&prop=revisions&rvprop=ids%7Cuser%7Ccomment%7Ccontent&rvslots=main&rvlimit=10"
  var answer = @get("{query}&pageids={page_id}")
  loop {
    revisions = revisions_in(answer.at("query").at("pages").item(0)) catch e {
      fail Trouble.no_answer("{e}")
    }

    for revision in take revisions {
      is_last = revision.id <= oldest
      handle(revision)
      if is_last { return }
    }

    next = copy (answer.at("continue").at("rvcontinue").as_text() else return)
    answer = @get("{query}&pageids={page_id}&rvcontinue={next}")
  }
}

fn revisions_in(page: json.Node) -> List<Revision> {
  if is_absent(page) { return [] }
  page.at("revisions").list(revision => Revision {
    id: revision.at("revid").int(),
    user: revision.at("user").opt_text(),
    summary: revision.at("comment").opt_text(),
    text: revision.at("slots").at("main").at("content").opt_text(),
  })
}

pub fn Wiki.edit_token(self) -> Text fails Trouble {
  answer = @get("?action=query&meta=tokens")
  answer.at("query").at("tokens").at("csrftoken").text() catch e { fail Trouble.no_answer("{e}") }
}

// Fails unless a refusal is just about its page. The wiki has one code for a page that's denied to
// the account and for an account that may edit nothing, so that takes a look at the account's
// rights.
pub fn Wiki.check_refusal(self, code: Str) fails Trouble {
  if code != "permissiondenied" { return }
  answer = @get("?action=query&meta=userinfo&uiprop=rights")
  rights = answer.at("query").at("userinfo").at("rights").list(right => copy right.text()) catch e {
    fail Trouble.no_answer("{e}")
  }

  if not rights.has("edit") { fail Trouble.locked_out(code) }
}

// `no_change` means that someone else had already made the same edit.
pub type Saved = revision(Int) | no_change | conflict

// Saves a text that was made from `base`. If someone has edited since, the wiki merges the two
// edits or reports a conflict. It's sent only once, whatever happens.
pub fn Wiki.save(self, base: Page, text: Str, summary: Str, token: Str) -> Saved fails Trouble {
  // With basetimestamp, the wiki would ignore a conflict with an edit from this same account.
  fields = web.form([
    ("action", "edit"),
    ("pageid", "{base.id}"),
    ("baserevid", "{base.revision}"),
    ("nocreate", "1"),
    ("bot", "1"),
    ("summary", summary),
    ("text", text),
    ("token", token),
  ])
  answer = @call("/", web.Request { method: "POST", body: :form(fields) }) catch trouble {
    if trouble is :refused(code) and is_conflict(code) { return :conflict }
    fail trouble
  }

  saved = answer.at("edit")
  if saved.at("newrevid").as_int() is some(revision) { return :revision(revision) }
  if saved.at("nochange").has_value() { return :no_change }
  if saved.at("result").as_text() != "Failure" { fail Trouble.no_answer("the edit has no result") }
  fail Trouble.refused(if saved.at("captcha").has_value() { "captcha" } else { "failure" })
}

fn is_conflict(code: Str) -> Bool {
  code is "editconflict" | "pagedeleted" | "missingtitle" | "nosuchpageid" | "nosuchrevid"
}

// This fits ten revisions of the largest page, even if JSON has to escape every byte.
const max_answer_bytes = 128 << 20

fn Wiki.get(self, path: Url) -> json.Doc fails Trouble {
  @call(path, web.Request { decompress: true, max_body: max_answer_bytes })
}

// How long to wait if a busy wiki doesn't say.
const default_pause = 1m

fn Wiki.call(self, path: Url, request: web.Request) -> json.Doc fails Trouble {
  result = @api.send(path, request)
  :response(response) = result else {
    fail if result.shows_not_done() {
      Trouble.busy("{result}", 0s)
    } else {
      Trouble.no_answer("{result}")
    }
  }

  pause = response.retry_after(Clock.now()) else default_pause
  match response.status {
    200 => {}
    401 => fail Trouble.locked_out("401")
    413 => fail Trouble.refused("413")
    429 => fail Trouble.busy("status 429", pause)
    503 if not request.is_write() => fail Trouble.busy("status 503", pause)
    300..=499 => fail Trouble.busy("status {response.status}", 0s)
    else => fail Trouble.no_answer("status {response.status}")
  }

  answer = response.json() catch e { fail Trouble.no_answer("{e}") }
  code = answer.at("error").at("code").as_text() else return answer

  // A block from some pages has the same code as a block from the whole wiki.
  is_partial_block = answer.at("error").at("blockinfo").at("blockpartial").as_bool() == true
  fail if is_partial_block { Trouble.refused(code) } else { trouble_with(code, pause) }
}

fn trouble_with(code: Str, pause: Duration) -> Trouble {
  if code.starts_with("internal_api_error") { return :no_answer("{code}") }
  if code.starts_with("mwoauth-") { return :locked_out(code) }
  match code {
    "maxlag" | "ratelimited" | "readonly" | "badtoken" => :busy("{code}", pause)
    "assertuserfailed" | "blocked" | "autoblocked" | "readapidenied" | "writeapidenied"
      | "confirmemail" => :locked_out(code)
    else => :refused(code)
  }
}
