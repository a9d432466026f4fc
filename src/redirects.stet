// Recognizes a redirect, such as the one that's left behind when a page is moved.
import ./titles

const keyword = "#REDIRECT"

// Returns the canonical title that a page leads to, or none if its text isn't a redirect.
pub fn target(text: Str) -> Text? {
  start = text.trim_start()
  if not start.first_bytes(keyword.size).equals_no_case_ascii(keyword) { return none }
  rest = start[keyword.size..].trim_start().trim_prefix(":").trim_start()
  (link, some(_)) = (try rest.strip_prefix("[[")).cut_text("]]") else return none
  if link.has('\n') { return none }

  title = link.cut('|').0.cut('#').0
  titles.canonical(title.trim().trim_prefix(":"))
}
