// A plain model of fights on one page, which keeps all that has happened and looks back through it.
import ./sheets { Ask, Sheet }

// Each has one rule.
pub type Bot = ann | bo | cy

// These are few, so that they often undo each other.
pub table Wish | ask: Ask {
  damage_a     | :set_damage(:a)
  damage_b     | :set_damage(:b)
  a_to_b       | :rename(:a, :b)
  b_to_a       | :rename(:b, :a)
}

// A change that was made, and whose change last undid it.
data Made { bot: Bot, wish: Wish, undone_by: Bot? = none }

pub type Fights {
  pub readonly sheet: Sheet,
  pub readonly suspended: Map<Bot, Bot> = Map(),
  made: List<Made> = [],
  redos: List<Set<Bot>> = [],
}

pub fn Fights.new(sheet: Sheet) -> Fights { Fights { sheet } }

fn is_needed(wish: Wish, sheet: Sheet) -> Bool { sheet.after([wish.ask]) != sheet }

// Returns false if the request has to be refused.
pub fn Fights.play(edit self, bot: Bot, wish: Wish) -> Bool {
  if @suspended.has(bot) { return false }
  if not is_needed(wish, @sheet) { return true }

  last_time = @made.last_where(each => each.bot == bot and each.wish == wish)?.undone_by
  if last_time is some(rival) and not @suspended.has(rival) { @redo(bot, rival) }

  after = @sheet.after([wish.ask])
  for edit earlier in @made {
    if is_needed(earlier.wish, after) and not is_needed(earlier.wish, @sheet) {
      earlier.undone_by = bot
    }
  }

  // A rule that undoes its own change has given that one up.
  @made.retain(each => each.undone_by != each.bot)
  @made.push(Made { bot, wish })
  @sheet = after
  true
}

fn Fights.redo(edit self, bot: Bot, rival: Bot) {
  pair = Set.of([bot, rival])
  @redos.push(pair)
  if @redos.count(each => each == pair) % 3 == 0 {
    @suspended[bot] = rival
    @suspended[rival] = bot
  }
}

// Returns false if the rule wasn't suspended.
pub fn Fights.resume(edit self, bot: Bot) -> Bool {
  if @suspended.swap_remove(bot) is none { return false }
  @made.retain(each => each.bot != bot)
  true
}
