// The diary that's open, its allowances and its scan.
import storage
import worker
import ./examples { Example }
import ./reading/paste { Paste }
import ./reading/reading { Reading }
import ./rules/allowances { Allowance, Refusal, Study }
import ./rules/sifting { Sifting }
import ./rules/trial { Trial }

// The text is saved as it was pasted, so that it can be corrected and added to.
live saved = storage.slot("diary", Paste {})
var chosen_example: Example? = none
var example_allowances: List<Allowance> = []
var latest_trial: Trial? = none

// An edit is of the text and its answers alone, so making an allowance never disturbs a draft.
pub live own_paste = Paste { ..@saved.value, allowances: [] }
live own_reading = Reading(@own_paste)
pub live has_own = @own_reading.diary() is not none

// An earlier version may have saved text that no longer reads as a diary.
pub live has_saved_text = not @own_paste.text.is_blank()

// This is none while the person's own diary is open.
pub live example: Example? = if @has_own {
  @chosen_example
} else {
  @chosen_example else :moonstruck
}

pub live recorded =
  @example?.diary() else (@own_reading.diary() else panic("it's open, so it exists"))

pub live study =
  Study(@recorded, if @example is none { @saved.value.allowances } else { @example_allowances })

pub live adjusted = @study.adjusted()
pub live set_aside = @study.set_aside()

pub live measure: Text = match (@example, @own_reading.column?.name else "") {
  (some(_), _) => examples.measure
  (none, "") => "Nightly figure"
  (none, name) => name
}

// This is none until the open diary has been scanned with just these allowances, so a verdict that
// was worked out for any others is never shown.
pub live tried: Trial? = if @latest_trial is some(it) and it.study == @study { it } else { none }

pub live scanned = @tried?.scan
pub live marks = @scanned?.strongest() else []

task scan_diary {
  restart on @study

  open = @study
  @latest_trial = await worker.run(() => Trial(open)) else Trial(open)
}

task forget_example_allowances {
  restart on @example

  @example_allowances = []
}

pub fn choose(choice: Example?) { @chosen_example = choice }

// Saves an edit with the allowances that still fit it. To undo an earlier edit, pass what that one
// returned.
pub fn keep(paste: Paste, undone: Sifting) -> Sifting {
  sifted = Sifting(Reading(paste).diary(), undone.restored(@saved.value.allowances))
  @saved.set(Paste { ..paste, allowances: sifted.kept })
  @chosen_example = none
  sifted
}

pub fn allow(wanted: Allowance) -> Refusal? {
  refusal = @study.refusal(wanted)
  if refusal is none { set_allowances(@study.allowances + [wanted]) }
  refusal
}

pub fn take_back(unwanted: Allowance) {
  set_allowances(@study.allowances.filter(it => it != unwanted))
}

fn set_allowances(made: List<Allowance>) {
  if @example is none {
    @saved.change(it => it.allowances = copy made)
  } else {
    @example_allowances = made
  }
}
