// A small MediaWiki, for the tests that run the whole program.
import json
import server/scenarios { FakeResponse, PeerRequest, Peers }

pub data Revision { id: Int, user: Text, text: Text }

// A page's id is its position in `pages`.
pub data Page { title: Text, revisions: List<Revision> = [] }

pub shared type FakeWiki { pub pages: List<Page> = [], pub last_revision: Int = 0 }

fn FakeWiki.id_of(self, title: Str) -> Int? { @pages.find_where(page => page.title == title) }

// A person's edit, which creates the page if need be.
pub fn FakeWiki.write(edit self, title: Str, text: Str) {
  if @id_of(title) is none { @pages.push(Page { title }) }
  @last_revision += 1
  id = @id_of(title) else panic("it was just made")
  @pages[id].revisions.push(Revision { id: @last_revision, user: "Pat", text })
}

pub FakeWiki is Peers {
  fn respond(edit self, request: PeerRequest) -> FakeResponse {
    expect request.header("authorization") == "Bearer placeholder-token"
    expect request.query.get("assert") == "user" and request.query.get("maxlag") == "5"
    FakeResponse { body: @latest(request.query.get("titles") else panic("an unknown call")) }
  }
}

fn FakeWiki.latest(self, title: Str) -> Text {
  id = @id_of(title) else return `{"query":{"pages":[{"missing":true}]}}`
  revisions = @pages[id].revisions
  "\{\"query\":{@page_json(id, revisions.last_items(1))}}"
}

fn FakeWiki.page_json(self, id: Int, revisions: [Revision]) -> Text {
  model = if @pages[id].title.starts_with("Module:") { "Scribunto" } else { "wikitext" }
  listed = revisions.map(revision => {
    slot = json.object().put("contentmodel", model).put("content", revision.text)
    json.object()
      .put("revid", revision.id)
      .put("user", revision.user)
      .raw("slots", json.object().raw("main", slot.finish()).finish())
      .finish()
  })

  page = json.object().put("pageid", id).raw_list("revisions", listed).finish()
  json.object().raw_list("pages", [page]).finish()
}
