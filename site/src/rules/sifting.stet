// What an edit of the diary does to its allowances, and how that's undone.
import ./allowances { Allowance, Study }
import ./diary { Diary }

pub data Sifting { before: List<Allowance> = [], kept: List<Allowance> = [] }

// With no diary, as when it's been erased, nothing is kept.
pub fn Sifting.new(edited: Diary?, before: [Allowance]) -> Sifting {
  claim result.before == before
  claim if edited is some(diary) {
    result.kept == Study(diary, before).allowances
  } else {
    result.kept.is_empty()
  }

  Sifting { before, kept: if edited is some(diary) { Study(diary, before).allowances } else { [] } }
}

pub fn Sifting.dropped(self) -> List<Allowance> {
  // None goes without a word.
  claim every it in @before { result.has(it) != @kept.has(it) }

  @before.filter(it => not @kept.has(it))
}

// Puts the dropped ones back in their places, given those that are in force now. Whatever has been
// made or taken back since the edit stays so.
pub fn Sifting.restored(self, now: [Allowance]) -> List<Allowance> {
  claim if now == @kept and (every it in @kept { @before.has(it) }) { result == @before }
  claim every it: Allowance { result.has(it) == (now.has(it) or @dropped().has(it)) }

  @before.filter(it => now.has(it) or not @kept.has(it)) + now.filter(it => not @before.has(it))
}
