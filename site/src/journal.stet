// The diary that's open, and its scan.
import storage
import worker
import ./examples { Example }
import ./reading/reading { Paste, Reading }
import ./rules/scan { Scan }

// The text is saved as it was pasted, so that it can be corrected and added to.
live saved = storage.slot("diary", Paste {})
var chosen_example: Example? = none
var latest_scan: Scan? = none

pub live own_paste = @saved.value
live own_reading = Reading(@own_paste)
pub live has_own = @own_reading.diary() is not none

// An earlier version may have saved text that no longer reads as a diary.
pub live has_saved_text = not @own_paste.text.is_blank()

// This is none while the person's own diary is open.
pub live example: Example? = if @has_own {
  @chosen_example
} else {
  @chosen_example else :moonstruck
}

pub live diary = @example?.diary() else (@own_reading.diary() else panic("it's open, so it exists"))

pub live measure: Text = match (@example, @own_reading.column?.name else "") {
  (some(_), _) => examples.measure
  (none, "") => "Nightly figure"
  (none, name) => name
}

// This is none until the open diary has been scanned, so another diary's verdict is never shown.
pub live scanned: Scan? = if @latest_scan is some(it) and it.diary == @diary { it } else { none }

pub live marks = @scanned?.strongest() else []

task scan_diary {
  restart on @diary

  open = @diary
  @latest_scan = await worker.run(() => Scan(open)) else Scan(open)
}

pub fn choose(choice: Example?) { @chosen_example = choice }

pub fn keep(paste: Paste) {
  @saved.set(paste)
  @chosen_example = none
}
