// Notices rules that keep reversing each other. One rule replacing another's work may be a
// correction, so what counts is a redo: a rule making a change again after another rule undid it.
import ./changes { Change }
import ./outline { Outline }
import ./requests { Request, Rule }

const max_redos = 3

pub data Move { rule: Rule, change: Change }

// A move that was made on a page, and the earlier ones there that it undid. `remade` is an earlier
// one of its rule that it makes again, though it picks the calls in another way. `excepted` has the
// exceptions that it made or shrank. If it `only_lifts_exceptions`, no other rule's
// work was in its way.
pub data Step {
  move: Move,
  undone: List<Move>,
  remade: Move? = none,
  excepted: List<Exception> = [],
  only_lifts_exceptions: Bool = false,
}

// A move's own rule has left this many places needing it.
pub data Exception { move: Move, places: Size }

// What has happened to a move since it was last made. It's whole while no more places need it than
// its own rule has `excepted`.
data Standing { undoer: Rule? = none, excepted: Size = 0 }

// A page goes by its id, since it can have several titles. Older journals only give a title.
pub type PageKey = id(Int) | title(Text)

pub type Disputes {
  // Each suspended rule, with the one that it was fighting.
  pub readonly suspended: Map<Rule, Rule> = Map(),
  redos: Map<(Rule, Rule), Int> = Map(),
  moves: Map<PageKey, Map<Move, Standing>> = Map(),
}
  // A pair of rules has one count, whichever of them redoes a change, and it never gets to three.
  claim every (first, second), count in @redos {
    not comes_before(second, first) and 1 <= count <= 2
  }

  // Only an operator ends a suspension.
  claim every method except [resume] {
    every rule, _ in (old self).suspended { @suspended.has(rule) }
  }

pub fn Disputes.new() -> Disputes { Disputes {} }

fn comes_before(a: Rule, b: Rule) -> Bool { (a.bot, a.name) < (b.bot, b.name) }

spec fn Disputes.redos_between(self, a: Rule, b: Rule) -> Int {
  @redos.get((a, b)) else @redos.get((b, a)) else 0
}

fn Disputes.standing_of(self, page: PageKey, move: Move) -> read Standing? {
  (try @moves.get(page)).get(move)
}

spec fn Disputes.has_move(self, page: PageKey, move: Move) -> Bool {
  @standing_of(page, move) is not none
}

// The rule that has undone a move since it was last made, if any has.
spec fn Disputes.undoer_of(self, page: PageKey, move: Move) -> Rule? {
  (try @standing_of(page, move)).undoer
}

// The rule whose undoing this step answers, if it's a redo.
spec fn Disputes.rival_in(self, page: PageKey, step: Step) -> Rule? {
  own = if step.only_lifts_exceptions { none } else { @undoer_of(page, step.move) }
  own else @undoer_of(page, try step.remade)
}

// Returns a copy that's enough for planning one page's edit.
pub fn Disputes.for_page(self, title: Str, id: Int) -> Disputes {
  claim identical(result.suspended, @suspended) and identical(result.redos, @redos)
  claim result.has_joined(self, title, id)

  var part = Disputes { suspended: @suspended, redos: @redos }
  if @moves.get(:id(id)) is some(moves) { part.moves[:id(id)] = moves }
  if @moves.get(:title(title)) is some(moves) { part.moves[:title(title)] = moves }
  part.identify(title, id)
  part
}

// The page has the moves that it had, and any others that were known by this title.
spec fn Disputes.has_joined(self, before: Disputes, title: Str, id: Int) -> Bool {
  every move: Move {
    @standing_of(:id(id), move)
      == (before.standing_of(:id(id), move) else before.standing_of(:title(title), move))
  }
}

// Gives a page the moves that an older journal has under its title, so a fight there goes on.
pub fn Disputes.identify(edit self, title: Str, id: Int) {
  claim identical(@suspended, old @suspended) and identical(@redos, old @redos)
  claim @has_joined(old self, title, id)

  var moves = @moves.swap_remove(:title(title)) else return
  spec older = moves
  if @moves.get(:id(id)) is some(newer) {
    for move, standing in newer {
      invariant every other: Move {
        moves.get(other)
          == if newer.has(other) and not _rest.has(other) {
            newer.get(other)
          } else {
            older.get(other)
          }
      }

      moves[move] = standing
    }
  }

  @moves[:id(id)] = moves
}

// Going by the text also catches a longer circle of renames, and a value with a link in it that
// another rule renames.
pub fn Disputes.step_for(
  self,
  page: PageKey,
  request: Request,
  before: Outline,
  after: Outline,
) -> Step {
  // A step undoes the earlier moves on its page that were whole and that it leaves to be made in
  // more places, and no others. But one of its own rule that still has a result only gets an
  // exception.
  claim result.move.rule == request.rule and result.move.change == request.change
  claim every move: Move {
    result.undone.has(move)
      == (@is_set_back(page, move, before, after)
        and (move.rule != request.rule or move.change.count_results(after) == 0))
  }

  claim every move: Move {
    if @is_set_back(page, move, before, after) and not result.undone.has(move) {
      result.excepted.has(Exception { move, places: move.change.pending(after).size })
    }
  }

  claim result.only_lifts_exceptions
    == (@standing_of(page, result.move) is some(standing)
      and request.change.pending(before).size <= standing.excepted)

  // It remakes a move if its rule had set the same value, another undid that, and now it's whole
  // again.
  claim if result.remade is some(move) {
    @standing_of(page, move) is some(standing)
      and result.move.remakes(move, standing, before, after)
  } else {
    every move: Move {
      not (@standing_of(page, move) is some(standing)
        and result.move.remakes(move, standing, before, after))
    }
  }

  own = Move { rule: request.rule, change: request.change }
  moves = @moves.get(page) else return Step { move: own, undone: [] }
  var undone = List<Move>(), excepted = List<Exception>()
  for move, standing in moves {
    change = move.change
    is_set_back = standing.is_set_back(change, before, after)

    // An exception also shrinks, if the move's result is put back there.
    has_shrunk = standing.excepted > 0 and change.pending(after).size < standing.excepted
    if is_set_back and (move.rule != own.rule or change.count_results(after) == 0) {
      undone.push(move)
    } else if is_set_back or has_shrunk {
      excepted.push(Exception { move, places: change.pending(after).size })
    }
  }

  remade = copy moves
    .filter_map((move, standing) => if own.remakes(move, standing, before, after) {
      copy move
    } else {
      none
    })
    .first()
  only_lifts_exceptions = moves.get(own) is some(standing) and standing.is_whole(own.change, before)
  Step { move: own, undone, remade, excepted, only_lifts_exceptions }
}

// One with an aim also has to lose a value, so it isn't undone by gaining a call to pick.
spec fn Disputes.is_set_back(
  self,
  page: PageKey,
  move: Move,
  before: Outline,
  after: Outline,
) -> Bool {
  change = move.change
  @standing_of(page, move) is some(standing)
    and change.pending(before).size <= standing.excepted
    and change.pending(before).size < change.pending(after).size
    and (change.aim is none or change.count_results(after) < change.count_results(before))
}

fn Standing.is_whole(self, change: Change, page: Outline) -> Bool {
  change.pending(page).size <= @excepted
}

fn Standing.is_set_back(self, change: Change, before: Outline, after: Outline) -> Bool {
  change.is_needed(after)
    and @is_whole(change, before)
    and change.pending(before).size < change.pending(after).size
    and (change.aim is none or change.count_results(after) < change.count_results(before))
}

fn Move.remakes(self, earlier: Move, standing: Standing, before: Outline, after: Outline) -> Bool {
  standing.undoer is not none
    and @rule == earlier.rule
    and @change.aim != earlier.change.aim
    and @change.to == earlier.change.to
    and @change.text == earlier.change.text
    and not standing.is_whole(earlier.change, before)
    and standing.is_whole(earlier.change, after)
}

pub fn Disputes.record(edit self, page: PageKey, step: Step) {
  // The third redo between two rules suspends both, and nothing else suspends any.
  claim if (old self).rival_in(page, step) is some(rival) and not (old @suspended).has(rival) {
    @has_counted_redo(old self, step.move.rule, rival)
  } else {
    identical(@suspended, old @suspended) and identical(@redos, old @redos)
  }

  // The move is remembered, and so is each move of another rule that it undid.
  claim step.undone.has(step.move)
    or (@has_move(page, step.move) and @undoer_of(page, step.move) is none)
  claim every move in step.undone {
    @undoer_of(page, move) == if move.rule == step.move.rule { none } else { some(step.move.rule) }
  }

  // Every other move is left as it was, but for the size of an exception.
  claim every key: PageKey {
    every move: Move {
      if key != page or not (move == step.move or step.undone.has(move)) {
        @has_move(key, move) == (old self).has_move(key, move)
          and @undoer_of(key, move) == (old self).undoer_of(key, move)
      }
    }
  }

  rule = step.move.rule
  if not step.only_lifts_exceptions and @standing_of(page, step.move)?.undoer is some(rival) {
    @count_redo(rule, rival)
  } else if step.remade is some(earlier) and @standing_of(page, earlier)?.undoer is some(rival) {
    @count_redo(rule, rival)
  }

  edit moves = @moves.get_or_insert(page, Map())
  moves[step.move] = Standing {}
  for exception in step.excepted {
    if edit moves.get(exception.move) is some(standing) { standing.excepted = exception.places }
  }

  for at, move in step.undone {
    // This spares the prover a long search.
    invariant every done in step.undone[..at] {
      if done.rule == rule { not moves.has(done) } else { moves.get(done)?.undoer == rule }
    }

    if move.rule == rule {
      moves.swap_remove(move)
    } else {
      moves.get_or_insert(move, Standing {}).undoer = rule
    }
  }
}

// Compares the state after a redo with the one before it.
spec fn Disputes.has_counted_redo(self, before: Disputes, rule: Rule, rival: Rule) -> Bool {
  is_third = before.redos_between(rule, rival) == 2
  @redos_between(rule, rival) == (if is_third { 0 } else { before.redos_between(rule, rival) + 1 })
    and (not is_third or (@suspended.get(rule) == rival and @suspended.get(rival) == rule))
    and every other: Rule {
      (is_third and (other == rule or other == rival))
        or @suspended.get(other) == before.suspended.get(other)
    }
    and every pair: (Rule, Rule) {
      pair == (rule, rival) or pair == (rival, rule) or @redos.get(pair) == before.redos.get(pair)
    }
}

// Cleaning up after a rule that's been suspended isn't a fight.
fn Disputes.count_redo(edit self, rule: Rule, rival: Rule) {
  if @suspended.has(rival) { return }
  pair = if comes_before(rule, rival) { (rule, rival) } else { (rival, rule) }
  @redos.increment(pair)
  if @redos.get(pair) == max_redos {
    @redos.swap_remove(pair)
    @suspended[rule] = rival
    @suspended[rival] = rule
  }
}

// The rule's earlier moves are forgotten, so it can redo all that was undone.
pub fn Disputes.resume(edit self, rule: Rule) {
  // It lifts this rule's suspension, and no other's.
  claim not @suspended.has(rule)
  claim every other: Rule {
    other == rule or @suspended.get(other) == (old @suspended).get(other)
  }

  @suspended.swap_remove(rule)
  for _, edit moves in @moves { moves.retain((move, _) => move.rule != rule) }
}
