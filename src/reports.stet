// What bots are told: one JSON object on each line.
import json { Json }
import ./requests { Request }

data Line is Json { id: Text, bot: Text, rule: Text, page: Text, outcome: Text }

pub fn waiting_line(request: Request) -> Text {
  Request { id, rule, page, .. } = request
  json.encode(Line { id, bot: rule.bot, rule: rule.name, page, outcome: "waiting" })
}

// For a line of input that isn't a request.
pub fn malformed_line(line_number: Int, reason: Str) -> Text {
  json.object().put("line", line_number).put("outcome", "refused").put("reason", reason).finish()
}
