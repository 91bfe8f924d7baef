import ./paste { Paste }
import ./pasting { figures, nights }
import ./reading { Reading }

test "any column of figures can be chosen" {
  paste = Paste { text: "Date,Hours,Note,Wakings\n2026-03-01,7,hot,2" }
  expect Reading(paste).columns.map(column => column.name) == ["Hours", "Wakings"]
  expect nights(Paste { ..paste, column: 3 }) == ["2026-03-01 2.000"]
  expect nights(Paste { ..paste, column: 9 }) == ["2026-03-01 7.000"]
}

test "a number after a remark's comma isn't the figure, even if every row has one" {
  expect figures("1 March 2026,7 woke at 2, 3 / 2 March 2026,6 woke at 1, 4") == "7 6"
  expect figures("1 March 2026,0 as before, 2026-02-01, 8") == "0"
  expect figures("1 March 2026,7 up at 2, 3 / 2 March 2026,6 up at 1, 4 / 3 March 2026,5 hot")
    == "7 6 5"
}

test "however many nights have a dash and a remark, their column is still the one that's read" {
  expect figures("Date,Hours,Wakings / 2026-03-01,- ill,4 / 2026-03-02,- away,1 / 2026-03-03,7,2")
    == "_ _ 7 (not line 2) (not line 3)"
}

test "a line that has no date doesn't change how the nights are read" {
  expect figures("2026-03-01;20 / 2026-03-02;45 min / Average;32.5 / Least;1.5")
    == "20 45 (not line 3) (not line 4)"
  expect figures("2026-03-01;8,432 / 2026-03-02;987 / Average;4709,5") == "8432 987 (not line 3)"
}
