// What bots are told: one JSON object on each line.
import json { Json }
import ./requests { Request, Rule }
import ./verdicts { Verdict }

// `left` counts the doubtful places that an applied request passed over.
pub data Report { request: Request, verdict: Verdict, revision: Int?, left: Size }

data Line is Json {
  id: Text,
  bot: Text,
  rule: Text,
  page: Text,
  outcome: Text,
  reason: Text? = none,
  revision: Int? = none,
  left: Size? = none,
}

fn line_for(request: Request, outcome: Str) -> Line {
  Request { id, rule, page, .. } = request
  Line { id, bot: rule.bot, rule: rule.name, page, outcome }
}

pub fn Report.line(self) -> Text {
  line = line_for(@request, @verdict.outcome().name)
  left: Size? = if @left > 0 { @left } else { none }
  json.encode(Line { ..line, reason: @verdict.reason(), revision: @revision, left })
}

pub fn waiting_line(request: Request) -> Text { json.encode(line_for(request, "waiting")) }

// For a line of input that isn't a request.
pub fn malformed_line(line_number: Int, reason: Str) -> Text {
  json.object().put("line", line_number).put("outcome", "refused").put("reason", reason).finish()
}

data Suspension is Json { bot: Text, rule: Text, rival_bot: Text, rival_rule: Text }

pub fn suspension_line(rule: Rule, rival: Rule) -> Text {
  json.encode(Suspension {
    bot: rule.bot,
    rule: rule.name,
    rival_bot: rival.bot,
    rival_rule: rival.name,
  })
}
