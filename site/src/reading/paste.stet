// This is all that's saved of a diary.
import json { Json }
import time
import /site/src/rules/allowances { Allowance }
import ./cells { Unit }
import ./dates { Order }
import ./old_saves { PasteV1 }

// What was pasted, and the answers to any questions about it. Where one is none, it's guessed.
pub data Paste {
  text: Text = "",
  column: Int? = none,
  // Only an old save has this, which old_saves.stet turns into a column.
  column_by_words: Int? = none,
  order: Order? = none,
  first_date: time.Date? = none,
  zero_is_missing: Bool = false,
  unit: Unit? = none,
  // These play no part in reading the text. They're here so that neither is saved without the
  // other.
  allowances: List<Allowance> = [],
}

pub Paste is Json {
  is_saved = true
  version = 2
  fn upgrade(take old: PasteV1) -> Paste {
    Paste {
      text: old.text,
      column_by_words: old.column,
      order: old.order,
      first_date: old.first_date,
      zero_is_missing: old.zero_is_missing,
    }
  }
}
