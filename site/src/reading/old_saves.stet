// Only a diary that an earlier version saved needs what's here.
import json { Json }
import time
import ./columns { Column }
import ./dates { Order }
import ./row { Row }

// When this was saved, each word of a typed line was a column.
pub data PasteV1 {
  text: Text = "",
  column: Int? = none,
  order: Order? = none,
  first_date: time.Date? = none,
  zero_is_missing: Bool = false,
}

pub PasteV1 is Json

// Finds the column whose figures begin with the words at that place. A table's haven't moved.
pub fn column_of_word(place: Int, columns: [Column], rows: [Row]) -> Int {
  var matches = List.filled(columns.size, 0)
  for row in rows {
    words = words_of(row)
    word = words.get(place) else continue
    for i, column in columns {
      if row.text(column.index).cut(' ').0 == word { matches[i] += 1 }
    }
  }

  best = matches.find_max_by(count => count) else return place
  if matches[best] > rows.count(row => not row.is_typed() and row.cell(place).is_figure()) {
    columns[best].index
  } else {
    place
  }
}

// Only a typed line was cut into words, and its whole date was the first.
fn words_of(row: Row) -> List<Text> {
  (some(date), :typed(after_date)) = (row.date, row.form) else return []
  var words: List<Text> = [date]
  for piece in after_date {
    for word in piece.text.split(' ') { words.push(word) }
  }

  words
}
