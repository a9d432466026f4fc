// Notices rules that keep reversing each other. One rule replacing another's work may be a
// correction, so what counts is a redo: a rule making a change again after another rule undid it.
import ./changes { Change }
import ./outline { Outline }
import ./requests { Request, Rule }

const max_redos = 3

pub data Move { rule: Rule, change: Change }

// A move that was made on a page, and the earlier ones there that it undid.
pub data Step { move: Move, undone: List<Move> }

pub type Disputes {
  // Each suspended rule, with the one that it was fighting.
  pub readonly suspended: Map<Rule, Rule> = Map(),
  redos: Map<(Rule, Rule), Int> = Map(),
  // The moves on each page, with the rule that has undone each one, if any has.
  moves: Map<Text, Map<Move, Rule?>> = Map(),
}

pub fn Disputes.new() -> Disputes { Disputes {} }

// Returns a copy that's enough for planning one page's edit.
pub fn Disputes.for_page(self, page: Str) -> Disputes {
  var part = Disputes { suspended: @suspended, redos: @redos }
  if @moves.get(page) is some(moves) { part.moves[page] = moves }
  part
}

// Going by the text also catches a longer circle of renames, and a value with a link in it that
// another rule renames.
pub fn Disputes.step_for(self, request: Request, before: Outline, after: Outline) -> Step {
  var undone = List<Move>()
  if @moves.get(request.page) is some(moves) {
    for move, _ in moves {
      if move.change.is_needed(after) and not move.change.is_needed(before) { undone.push(move) }
    }
  }

  Step { move: Move { rule: request.rule, change: request.change }, undone }
}

pub fn Disputes.record(edit self, page: Str, step: Step) {
  // Only an operator ends a suspension.
  claim every rule, _ in old @suspended { @suspended.has(rule) }

  rule = step.move.rule
  if @moves.get(page)?.get(step.move) is some(some(rival)) { @count_redo(rule, rival) }

  edit moves = @moves.get_or_insert(page, Map())
  moves[step.move] = none
  for move in step.undone {
    if move.rule == rule { moves.swap_remove(move) } else { moves[move] = rule }
  }
}

// Cleaning up after a rule that's been suspended isn't a fight.
fn Disputes.count_redo(edit self, rule: Rule, rival: Rule) {
  if @suspended.has(rival) { return }
  pair = if (rule.bot, rule.name) < (rival.bot, rival.name) { (rule, rival) } else { (rival, rule) }
  @redos.increment(pair)
  if @redos.get(pair) == max_redos {
    @redos.swap_remove(pair)
    @suspended[rule] = rival
    @suspended[rival] = rule
  }
}

// The rule's earlier moves are forgotten, so it can redo all that was undone.
pub fn Disputes.resume(edit self, rule: Rule) {
  @suspended.swap_remove(rule)
  for _, edit moves in @moves { moves.retain((move, _) => move.rule != rule) }
}
