// Says what was made of the pasted text, before it's used.
import ./reading/measure { Reason }
import ./reading/reading { Reading }
import ./rules/diary { Diary }
import ./wording

const most_lines_listed = 50

pub view Preview(found: Reading) {
  <div class="preview" role="status">
    match found.outcome {
      :ready(read) => <Summary read={read} found={found}/>
      :no_figures if found.has_dates => <p class="warning">
        "No figures found yet. After each date, try a number or a length of time, such as “7.5” or "
        "“7h 30m”."
      </p>
      :no_figures => <p class="warning">
        "No figures found yet. Try lines such as “2026-03-01 7.5”, with a year in each date."
      </p>
      :needs_first_date => <p class="warning">
        "There are no dates here, so say when it starts. Each line is then the next night."
      </p>
      :too_long(first, last) => <p class="warning">
        "This runs from {wording.date(first)} to {wording.date(last)}, and the limit is ten years. "
        "Is a year mistyped?"
      </p>
    }
    if not found.left_out.is_empty() {
      <p class="warning">"{found.left_out.size.with_noun("line", "lines")} will be left out:"</p>
      <Lines
        label="Lines left out"
        notes={found.left_out.map(it => "Line {it.line}: {explain(it.reason)}")}
      />
    }
    if not found.second_nights.is_empty() {
      <p class="warning">
        "{found.second_nights.size.with_noun("line has", "lines have")} a second night, and only the first is read:"
      </p>
      <Lines
        label="Lines with a second night"
        notes={found.second_nights.map(
          it => "Line {it.line}: the rest is left out, from “{it.date}” on."
        )}
      />
    }
  </div>
}

view Lines(label: Str, notes: List<Text>) {
  <ul tabindex="0" aria-label={label}>
    for i, note in notes.first_items(most_lines_listed) key i { <li>{note}</li> }
    if notes.size > most_lines_listed { <li>"and {notes.size - most_lines_listed} more."</li> }
  </ul>
}

view Summary(read: Diary, found: Reading) {
  first_figures = read.nights[..min(read.nights.size, 5)].map(night => wording.figure(night.figure))
  breaks = read.breaks()

  <p>{wording.extent(read)}</p>
  <p class="muted">"The figures begin {first_figures.join(", ")}."</p>
  if found.has_headings and found.column is some(column) {
    <p class="muted">"They come from “{column.label()}”."</p>
  }
  if found.moved_count > 0 {
    <p>
      "{found.moved_count.with_noun("night was", "nights were")} moved to the evening before, for a bedtime after midnight."
    </p>
  }
  if breaks.max_by(it => it.length()) is some(longest) {
    <p class="warning">
      if breaks.size == 1 {
        "There's 1 break of {diary.shortest_break} or more missing nights, "
      } else {
        "There are {breaks.size} breaks of {diary.shortest_break} or more missing nights. The longest is "
      }
      "between {wording.date(longest.before)} and {wording.date(longest.after)}. Is a date mistyped?"
    </p>
  }
}

fn explain(reason: Reason) -> Text {
  match reason {
    :no_date => "there's no date that can be read."
    :in_quotes => "it's inside quotation marks that open on an earlier line."
    :unreadable(text) => "“{text.trim_suffix(",").first_bytes(30)}” can't be read as a figure."
    :misplaced(text) => "“{text.first_bytes(30)}” isn't in the same place as the other figures."
    :time_of_day(text) => "“{text.first_bytes(30)}” is taken for a time of day, and not a figure."
    :repeated(day) => "{wording.date(day)} already has a figure."
  }
}
