// The dialog in which a diary is pasted, checked and corrected.
import icons { Icon }
import router
import uploads
import widgets/dialog
import widgets/toasts
import ./journal
import ./preview { Preview }
import ./reading/cells { Unit }
import ./reading/dates { Order }
import ./reading/paste { Paste }
import ./reading/reading { Reading }
import ./rules/sifting { Sifting }
import ./wording

const largest_file = 2_000_000
const placeholder = "Date, Hours slept\n2026-03-01, 7.5\n2026-03-02, 6:15\n2026-03-04, 5h 40m"

var is_open = false

// A stray click or Escape closes the dialog, so a draft that has changes is kept for next time.
var draft = journal.own_paste
var saved_at_start = journal.own_paste

// A draft that a late Undo offered brings back the allowances that its diary lost.
var undone_by_draft = Sifting {}

live has_changes = @draft != @saved_at_start and @draft != journal.own_paste
live draft_reading = Reading(@draft)

// An Undo or another tab can change the saved diary at any time.
task follow_saved_diary {
  restart on journal.own_paste

  if not @has_changes { start_draft(journal.own_paste) }
}

task guard_draft {
  run while @has_changes

  await router.ask_before_leaving("Leave without saving your diary?")
}

pub fn open() { @is_open = true }

pub fn open_with(text: Str) {
  if not text.is_blank() and not @is_open { replace_draft(Paste { text }) }
}

fn start_draft(paste: Paste, undone: Sifting = Sifting {}) {
  @draft = paste
  @undone_by_draft = undone
  @saved_at_start = journal.own_paste
}

action replace_draft(new_draft: Paste, undone: Sifting = Sifting {}) {
  overlap if running

  (old_draft, had_changes) = (@draft, @has_changes and not @draft.text.is_blank())
  old_undone = @undone_by_draft
  start_draft(new_draft, undone: undone)
  @is_open = true
  if had_changes
      and old_draft != new_draft
      and await toasts.show_with_button("Your unsaved draft was replaced.", "Undo") {
    replace_draft(old_draft, undone: old_undone)
  }
}

fn finish() {
  start_draft(journal.own_paste)
  @is_open = false
}

fn save() {
  replace_diary(@draft, @undone_by_draft, "Your diary was changed.")
}

fn erase() {
  replace_diary(Paste {}, Sifting {}, "Your diary was erased from this browser.")
}

// If the diary has changed again before Undo is pressed, the old one is only offered as a draft.
action replace_diary(new_paste: Paste, undone: Sifting, news: Text) {
  overlap if running

  (old_paste, had_text) = (journal.own_paste, journal.has_saved_text)
  sifted = journal.keep(new_paste, undone)
  finish()
  if (not had_text or old_paste == new_paste) and sifted.dropped().is_empty() { return }
  if not await toasts.show_with_button(
    "{news} {wording.dropped(sifted.dropped())}".trim(),
    "Undo",
  ) {
    return
  }

  if journal.own_paste != new_paste { return replace_draft(old_paste, undone: sifted) }

  // An allowance that was made since the edit may not fit the old diary.
  dropped = journal.keep(old_paste, sifted).dropped()
  if not dropped.is_empty() { toasts.show(wording.dropped(dropped), duration: 10s) }
}

action read_file(files: List<File>) {
  restart if running

  file = files.first() else return
  if Files.size(file) <= largest_file and await Files.read_text(file) is some(text) {
    replace_draft(Paste { text })
  } else {
    toasts.show("That file can't be read. Save it as CSV UTF-8, in under 2 MB.", kind: :error)
  }
}

pub view Editor() {
  if not @is_open { return }

  <dialog.Dialog class="editor" aria-label="Your diary" on.close={@is_open = false}>
    <form on.submit={save()}>
      <h2>"Your diary"</h2>
      <p class="muted">
        "Give each night a line, with the date of its evening and any figure. Two columns from a "
        "spreadsheet will do. Skip the nights you missed, or leave them blank."
      </p>
      <textarea
        autofocus
        aria-label="Nightly figures"
        spellcheck="false"
        placeholder={placeholder}
        value={edit @draft.text}
        on.drop={read_file(event.files)}
      ></textarea>
      <uploads.DropZone class="row" on.files={read_file(value)}>
        <uploads.FileButton accept=".csv,.tsv,.txt" multiple={false} on.files={read_file(value)}>
          <Icon name={icons.folder_open}/>"Open a CSV file"
        </uploads.FileButton>
        <small class="muted">"It's kept in this browser, and sent nowhere."</small>
      </uploads.DropZone>
      <Questions/>
      if not @draft.text.is_blank() { <Preview found={@draft_reading}/> }
      if @saved_at_start != journal.own_paste {
        <p class="warning" role="alert">
          "Your saved diary has changed since you began this, perhaps in another tab. Winding this "
          "one up will replace it."
        </p>
      }
      <footer>
        if journal.has_saved_text {
          <button type="button" class="ghost erase" on.click={erase()}>"Erase my diary"</button>
        }
        <button type="button" on.click={finish()}>"Cancel"</button>
        <button class="primary" disabled={@draft_reading.diary() is none}>"Wind it up"</button>
      </footer>
    </form>
  </dialog.Dialog>
}

// Each question is only asked if the text raises it.
view Questions() {
  <div class="questions">
    if @draft_reading.columns.size > 1 and @draft_reading.column is some(chosen) {
      <label>
        "Column to test"
        <select value={chosen.index} on.change={@draft.column = value}>
          for column in @draft_reading.columns {
            <option value="{column.index}">{column.label()}</option>
          }
        </select>
      </label>
    }
    if @draft_reading.unclear_order is some(order) {
      <label>
        "3/4 means"
        <select value={order} on.change={@draft.order = value}>
          <option value={Order.day_first.name}>"3 April"</option>
          <option value={Order.month_first.name}>"March 4"</option>
        </select>
      </label>
    }
    if @draft_reading.unclear_unit is some(unit) {
      <label>
        "A plain number is in"
        <select value={unit} on.change={@draft.unit = value}>
          for choice in Unit.all { <option value={choice.name}>{choice.name}</option> }
        </select>
      </label>
    }
    if not @draft_reading.has_dates and @draft_reading.column is not none {
      <label>"Date of the first figure" <input type="date" value={edit @draft.first_date}/></label>
    }
    if @draft_reading.has_zeros {
      <label>
        <input type="checkbox" checked={edit @draft.zero_is_missing}/>
        "A zero means that the night wasn't recorded"
      </label>
    }
  </div>
}
