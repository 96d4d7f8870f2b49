// Notices when the steps are crawling, and has them chosen patiently for as long as that pays.
//
// A fast variable may follow how quickly another changes, as a stiff spring's speed does. Its value
// then depends on the formula, so each change of step or order jolts it. The next few estimates
// take the jolt for a large error, and acting on those brings more changes, and more jolts.

// The steps are judged in spells of this many attempts.
const spell_attempts = 200

// They may be crawling if they had to be shortened this often in a spell, at this order or below.
const many_setbacks = 20
const low_order = 3

// So they may if they fell back to order 1 this often, which needn't take any rejection.
const many_relapses = 4

// Patience pays while a spell covers this many times what the crawling one did. It doesn't where
// the setbacks have a real cause, such as kinks in an input.
const worthwhile_gain = 2.0

data Spell { attempts: Int = 0, setbacks: Int = 0, relapses: Int = 0, covered: F64 = 0.0 }

pub type Crawl {
  spell: Spell = Spell {},
  last_order: Int = 1,
  // While the steps are patient, the time that was covered by the spell that led to it.
  crawled: F64? = none,
  // The troubled spells since patience last paid, or since the start.
  troubled_spells: Int = 0,
}

pub fn Crawl.new() -> Crawl { Crawl {} }

pub fn Crawl.needs_patience(self) -> Bool { @crawled is not none }

// Counts an attempt that moved the time on by this much.
pub fn Crawl.count(edit self, covered: F64, order: Int, is_setback: Bool) {
  @spell.attempts += 1
  @spell.setbacks += Int(is_setback and order <= low_order)
  @spell.relapses += Int(order == 1 and @last_order > 1)
  @last_order = order
  @spell.covered += covered
  if @spell.attempts < spell_attempts { return }

  ended = replace(edit @spell, Spell {})
  if @crawled is some(crawled) {
    if ended.covered > worthwhile_gain * crawled { @troubled_spells = 0 } else { @crawled = none }
  } else if ended.setbacks >= many_setbacks or ended.relapses >= many_relapses {
    // It's tried less and less often: after the first of these, the fourth, the ninth and so on.
    @troubled_spells += 1
    if @troubled_spells.isqrt().pow(2) == @troubled_spells { @crawled = ended.covered }
  }
}
