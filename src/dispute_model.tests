// A plain model of fights on one page, which keeps all that has happened and looks back through it.
import ./sheets { Ask, Sheet }

// Each has one rule.
pub type Bot = ann | bo | cy

// These are few, so that they often undo each other.
pub table Wish | ask: Ask {
  damage_a     | :set_damage(:a)
  damage_b     | :set_damage(:b)
  a_to_b       | :rename(:a, :b)
  b_to_a       | :rename(:b, :a)
}

// A change that was made, whose change last undid it, and in how many places its own bot has made
// an exception to it.
data Made { bot: Bot, wish: Wish, undone_by: Bot? = none, exceptions: Int = 0 }

pub type Fights {
  pub readonly sheet: Sheet,
  pub readonly suspended: Map<Bot, Bot> = Map(),
  made: List<Made> = [],
  redos: List<Set<Bot>> = [],
}

pub fn Fights.new(sheet: Sheet) -> Fights { Fights { sheet } }

// Counts the links that a wish would change.
fn needs(wish: Wish, sheet: Sheet) -> Int {
  after = sheet.after([wish.ask])
  [0, 1, 2].count(at => after.links[at] != sheet.links[at])
}

// Returns false if the request has to be refused.
pub fn Fights.play(edit self, bot: Bot, wish: Wish) -> Bool {
  if @suspended.has(bot) { return false }
  if needs(wish, @sheet) == 0 { return true }

  if @made.find_where(each => each.bot == bot and each.wish == wish) is some(at) {
    last_time = @made.remove(at)
    if last_time.undone_by is some(rival)
        and not @suspended.has(rival)
        and needs(wish, @sheet) > last_time.exceptions {
      @redo(bot, rival)
    }
  }

  after = @sheet.after([wish.ask])
  for edit earlier in @made {
    (had, now) = (needs(earlier.wish, @sheet), needs(earlier.wish, after))
    if now < earlier.exceptions and now <= had { earlier.exceptions = now }
    if had > earlier.exceptions or now <= had { continue }
    if earlier.bot == bot and after.results_of(earlier.wish.ask) > 0 {
      earlier.exceptions = now
    } else {
      earlier.undone_by = bot
    }
  }

  // A rule that undoes all of its own change has given that one up.
  @made.retain(each => each.undone_by != each.bot)
  @made.push(Made { bot, wish })
  @sheet = after
  true
}

fn Fights.redo(edit self, bot: Bot, rival: Bot) {
  pair = Set.of([bot, rival])
  @redos.push(pair)
  if @redos.count(each => each == pair) % 3 == 0 {
    @suspended[bot] = rival
    @suspended[rival] = bot
  }
}

// Returns false if the rule wasn't suspended.
pub fn Fights.resume(edit self, bot: Bot) -> Bool {
  if @suspended.swap_remove(bot) is none { return false }
  @made.retain(each => each.bot != bot)
  true
}
