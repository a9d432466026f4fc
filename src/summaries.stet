// Edit summaries, which tell the wiki's editors what changed and which bot asked for it.
import ./changes { Change }
import ./requests { Request }
import ./verdicts { Verdict }

// The wiki cuts a summary at 500 characters. This leaves room to say how many changes were left
// out, and for the mark that identifies the edit.
const max_listed_bytes = 400

pub fn describe(requests: [Request], verdicts: [Verdict]) -> Text {
  var listed = List<Text>(), size = 0, left_out = 0
  for index, request in requests {
    if verdicts[index] is not :applied { continue }
    item = "{describe_change(request.change)} ({request.rule.describe()})"
    if size + item.size <= max_listed_bytes {
      size += item.size + "; ".size
      listed.push(item)
    } else {
      left_out += 1
    }
  }

  if left_out > 0 {
    listed.push(left_out.with_noun("unlisted change", "unlisted changes"))
  }

  listed.join("; ")
}

fn describe_change(change: Change) -> Text {
  match change.from {
    :link(title) => "link {title} → {change.text}"
    :category(title) => "{title} → {change.text}"
    :parameter(template, name) => "{name} in {template}{describe_where(change)}"
  }
}

fn describe_where(change: Change) -> Text {
  listed = change.conditions().map(condition => "{condition.name}={condition.value}")
  if listed.is_empty() { "" } else { " where {listed.join(" and ")}" }
}
