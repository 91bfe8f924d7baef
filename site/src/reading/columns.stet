// Finds the columns that could be tested, and the one that's likeliest to be meant.
import ./cells { Cell }
import ./row { Row }

pub data Column { key index: Int, name: Text }

pub fn Column.label(self) -> Text {
  if @name.is_empty() { "Column {@index + 1}" } else { @name }
}

// A column has figures if it has some, and no fewer than its cells that can't be read. A night that
// has only a remark doesn't count against the column that the remark is in.
pub fn with_figures(header: Row?, all: [Row]) -> List<Column> {
  rows = all.filter(row => row.has_figure())
  var found = List<Column>()
  for index in 0..(rows.map(row => row.cells.size).max() else 0) {
    var figures = 0, unreadable = 0
    for row in rows {
      cell = row.cell(index)

      // The "6-7" in "6-7, 2 wakings" was meant for a figure, so it counts as one.
      if cell.is_figure() or row.unreadable_column == index {
        figures += 1
      } else if cell == :unreadable {
        unreadable += 1
      }
    }

    if figures > 0 and figures >= unreadable {
      found.push(Column { index, name: header?.text(index) else "" })
    }
  }

  found
}

pub fn likeliest(among: [Column], header: Row?, rows: [Row]) -> Column? {
  among.first_where(it => is_clearly_figures(it.index, header, rows)) else among.first()
}

// Other columns may only hold notes such as "2 coffees", or what follows a comma in a remark.
fn is_clearly_figures(column: Int, header: Row?, rows: [Row]) -> Bool {
  filled = rows.filter(row => row.cells.size > column)
  lacks_heading = header is some(it) and 1 < it.cells.size <= column
  filled.any(
    row => row.unreadable_column == column
      or (Cell(row.text(column)).is_figure() and not row.is_in_remark(column))
  )
    and not lacks_heading
    and 2 * filled.size > rows.count(row => row.has_figure())
}

// A row such as "Average, 32.5" isn't a night, so it says nothing of how the nights are written.
pub fn nightly_cells(rows: [Row], column: Int) -> List<Cell> {
  has_dates = rows.any(row => row.has_date())
  rows.filter(row => row.has_date() or not has_dates).map(row => row.cell(column))
}
