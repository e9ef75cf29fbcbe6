// The five years of his life in order, with what each finished one had and raised.
import fields
import extra/data_table
import ../game
import ../rules/life { Life }

pub data YearRow { number: Int, kind: Text, loads: Int?, chicks: Int? }

pub YearRow is fields.Fields

fn rows_of(life: Life) -> List<YearRow> {
  var rows = List<YearRow>()
  outcomes = life.outcomes()
  for earlier, kind in life.kinds() {
    outcome = outcomes.get(earlier)
    rows.push(YearRow {
      number: earlier + 1,
      kind: kind.title,
      loads: outcome?.loads,
      chicks: outcome?.chicks,
    })
  }

  rows
}

pub view YearsView() {
  live columns = [
    data_table.column("number", "Year", sortable: false),
    data_table.column("kind", "Kind", sortable: false),
    data_table.column("loads", "Loads", sortable: false),
    data_table.column("chicks", "Chicks", sortable: false),
  ]
  live table = data_table.table(rows_of(game.life), row => "{row.number}", @columns)

  <div class="years">
    <data_table.Table table={@table} label="His five years" cards={false}/>
    <p class="total">"Total " <b>"{game.life.total()}"</b></p>
  </div>
}
