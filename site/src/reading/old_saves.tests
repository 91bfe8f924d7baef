import json
import ./paste { Paste }
import ./pasting { nights }
import ./reading { Reading }

test "a column that an earlier version saved is still the one that's read" {
  (first, second, column) = each(
    (" - 7 2", " - 6 4", 3),
    (" 7h 45m 2 85", " 6h 30m 4 70", 3),
    (" - 2 7", " - 4 6", 2),
    (" slept 7 mood 2", " slept 6 mood 4", 4),
    (", 7h 45m, 85, 2", ", 6h 30m, 70, 4", 3),
  )
  text = json.encode("2026-03-01{first}\n2026-03-02{second}")
  saved = json.decode_saved<Paste>("\{\"text\":{text},\"column\":{column}}")
  expect nights(saved) == ["2026-03-01 2.000", "2026-03-02 4.000"]
  expect Reading(Paste { ..saved, column: 1 }).column?.index == 1
}
