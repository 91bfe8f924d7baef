// The table of the periods that are marked on the dial.
import fields
import extra/data_table
import ./charts { ShuffleChart }
import ./dial
import ./rules/finding { Finding }
import ./rules/period { Period }
import ./rules/score { Score }
import ./wording

// The position is the finding's, in the list that the table was given.
pub data Entry { position: Int, period: Period, score: Score, beaten: Int, standing: Text }

pub Entry is fields.Fields

pub view Ranking(marks: List<Finding>, on.choose: Period) {
  live entries = List.filled_by(marks.size, position => entry(position, marks[position]))
  live top = charts.highest_score(marks)
  live columns = [
    data_table.column("period", "Days"),
    data_table.column("score", "Score"),
    data_table.column("beaten", "Beats"),
    data_table.column("standing", "Result"),
  ]
  live table = data_table.table(@entries, it => "{it.period}", @columns, default_sort: "-score")

  <data_table.Table
    table={@table}
    label="Strongest periods"
    empty="There are too few nights to rank any period."
    class="ranking"
    cards={false}
  >
    view cell(row, field) {
      found = marks.get(row.position) else return
      match field {
        "period" => <button
          class="small"
          aria-pressed={dial.setting == row.period}
          on.click={on.choose(row.period)}
        >
          if period.is_named(row.period) { "{wording.short_name(row.period)}, " }
          {wording.days(row.period)}
        </button>
        "score" => "{wording.percent(row.score)}"
        "beaten" => <div class="beaten"><ShuffleChart found={found} top={@top}/>"{row.beaten}"</div>
        else => <span class="standing" class.suggested={found.is_suggested()}>{row.standing}</span>
      }
    }
  </data_table.Table>
}

fn entry(position: Int, found: Finding) -> Entry {
  Entry {
    position,
    period: found.period,
    score: found.score,
    beaten: found.rivals_beaten(),
    standing: wording.standing(found.standing()),
  }
}
