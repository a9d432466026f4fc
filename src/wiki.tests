// These tests use replies in the shapes that MediaWiki sends.

const base = Page { id: 3, revision: 40, text: "a" }

fn test_wiki() -> Wiki { Wiki { api: client_for("https://wiki.example/w/api.php") } }

fn read_with(body: Str) -> Lookup {
  with Http = web.FakeHttp { replies: [web.reply(200, body)] } { test_wiki().read("P") }
}

fn save_with(status: u16, body: Str) -> Saved {
  with Http = web.FakeHttp { replies: [web.reply(status, body)] } {
    test_wiki().save(base, "b", "", "")
  }
}

fn page_reply(model: Str) -> Text {
  `{"query":{"pages":[{"pageid":3,"revisions":[{"revid":40,"slots":{"main":{"contentmodel":"`
    + model
    + `","content":"a"}}}]}]}}`
}

test "a page is read with its revision" {
  expect read_with(page_reply("wikitext")) == :found(base)
  expect read_with(page_reply("Scribunto")) == :not_wikitext
  expect read_with(
    each(
      `{"query":{"pages":[{"title":"P","missing":true}]}}`,
      `{"query":{"pages":[{"title":"P","invalid":true}]}}`,
      `{"query":{"interwiki":[{"title":"de:P","iw":"de"}]}}`,
    )
  ) == :missing
}

test "calls go to the API's own path" {
  var http = web.FakeHttp { replies: [web.reply(200, page_reply("wikitext"))] }
  with Http = edit http { _ = test_wiki().read("A&B") }
  expect http.sent[0].url
    == "https://wiki.example/w/api.php?format=json&formatversion=2&assert=user&maxlag=5"
      + "&action=query&prop=revisions&rvprop=ids%7Ccontent&rvslots=main&titles=A%26B"
}

test "a garbled reply isn't taken for a missing page" {
  expect read_with(each(`{}`, "<html>", `{"query":{"pages":[{"pageid":3}]}}`)) fails :no_answer(_)
}

test "a wiki that's down for a while is left alone for as long as it asks" {
  reply = web.reply(503, headers: [("retry-after", "90")])
  with Http = web.FakeHttp { replies: [reply] } { expect test_wiki().read("P") fails :busy(_, 90s) }
}

test "a save names the revision that it's based on" {
  var http = web.FakeHttp {
    replies: [web.reply(200, `{"edit":{"result":"Success","newrevid":41}}`)],
  }

  with Http = edit http {
    expect test_wiki().save(base, "b&c", "s", `t+\`) == :revision(41)
  }

  expect http.sent[0].body.utf8()
    == "action=edit&pageid=3&baserevid=40&nocreate=1&bot=1&summary=s&text=b%26c&token=t%2B%5C"
}

test "a save that may have happened is told from one that didn't" {
  expect save_with(200, `{"edit":{"result":"Success","nochange":true}}`) == :no_change
  expect save_with(200, `{"error":{"code":"editconflict"}}`) == :conflict
  expect save_with(200, `{"error":{"code":"ratelimited"}}`) fails :busy(_, _)
  expect save_with(429, "") fails :busy(_, _)
  expect save_with(200, `{"error":{"code":"protectedpage"}}`) fails :refused("protectedpage")
  expect save_with(200, `{"edit":{"result":"Failure","captcha":{}}}`) fails :refused("captcha")
  expect save_with(200, `{"error":{"code":"blocked"}}`) fails :locked_out("blocked")
  expect save_with(200, `{"error":{"code":"internal_api_error_DBError"}}`) fails :no_answer(_)
  expect save_with(each(200, 500, 503, 504), "<html>") fails :no_answer(_)
}
