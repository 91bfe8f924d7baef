// The diary that's open, its allowances and its scan.
import storage
import worker
import ./examples { Example }
import ./reading/reading { Paste, Reading }
import ./rules/allowances { Allowance, Refusal, Study }
import ./rules/trial { Trial }

// The text is saved as it was pasted, so that it can be corrected and added to.
live saved = storage.slot("diary", Paste {})
var chosen_example: Example? = none
var made: List<Allowance> = []
var latest_trial: Trial? = none

pub live own_paste = @saved.value
live own_reading = Reading(@own_paste)
pub live has_own = @own_reading.diary() is not none

// An earlier version may have saved text that no longer reads as a diary.
pub live has_saved_text = not @own_paste.text.is_blank()

// This is none while the person's own diary is open.
pub live example: Example? = if @has_own {
  @chosen_example
} else {
  @chosen_example else :moonstruck
}

pub live recorded =
  @example?.diary() else (@own_reading.diary() else panic("it's open, so it exists"))

pub live study = Study(@recorded, @made)
pub live adjusted = @study.adjusted()
pub live set_aside = @study.set_aside()

pub live measure: Text = match (@example, @own_reading.column?.name else "") {
  (some(_), _) => examples.measure
  (none, "") => "Nightly figure"
  (none, name) => name
}

// This is none until the open diary has been scanned with just these allowances, so a verdict that
// was worked out for any others is never shown.
pub live tried: Trial? = if @latest_trial is some(it) and it.study == @study { it } else { none }

pub live scanned = @tried?.scan
pub live marks = @scanned?.strongest() else []

task scan_diary {
  restart on @study

  open = @study
  @latest_trial = await worker.run(() => Trial(open)) else Trial(open)
}

task forget_allowances {
  restart on @example

  @made = []
}

pub fn choose(choice: Example?) { @chosen_example = choice }

pub fn keep(paste: Paste) {
  @saved.set(paste)
  @chosen_example = none
}

pub fn allow(wanted: Allowance) -> Refusal? {
  refusal = @study.refusal(wanted)
  if refusal is none { @made = @study.allowances + [wanted] }
  refusal
}

pub fn take_back(unwanted: Allowance) {
  @made = @study.allowances.filter(it => it != unwanted)
}
