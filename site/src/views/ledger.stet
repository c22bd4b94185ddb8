// The chart's numbers, as a table.
import fields
import extra/data_table
import ../census { Census, history }
import ../game { Game }
import ./tokens { title_of }

data Entry {
  year: Int,
  autumn: Int,
  owls: Int,
  gathered: Int,
  spent: Int,
  lost: Int,
  held: Int,
  find: Text,
  spring: Int?,
  then: Text,
  is_disaster: Bool,
}

Entry is fields.Fields

fn entry_for(row: Census) -> Entry {
  Entry {
    year: row.year,
    autumn: row.autumn,
    owls: row.owls,
    gathered: row.gathered,
    spent: row.spent,
    lost: row.lost,
    held: row.held,
    find: if row.find is some(find) { title_of(find.token) } else { "None" },
    spring: row.spring,
    is_disaster: row.is_disaster,
    then: match row.plan {
      some(:breed) => "Bred"
      some(:dig) => "Dug"
      some(:send(leavers)) => "Sent {leavers} away"
      none => "The end"
    },
  }
}

pub view Ledger(current: Game) {
  live columns = [
    data_table.column("year", "Year"),
    data_table.column("autumn", "Autumn", numeric: true),
    data_table.column("owls", "Owls", numeric: true),
    data_table.column("gathered", "Moss", numeric: true),
    data_table.column("spent", "Spent", numeric: true),
    data_table.column("lost", "Lost", numeric: true),
    data_table.column("held", "Fed", numeric: true),
    data_table.column("spring", "Spring", numeric: true),
    data_table.column("find", "Find"),
    data_table.column("then", "Then"),
  ]
  live entries =
    data_table.table(history(current).map(entry_for), entry => "{entry.year}", @columns)

  <section class="panel">
    <h2>"Year by year"</h2>
    <data_table.Table table={@entries} label="Year by year">
      view cell(entry, field) {
        if field == "lost" and entry.is_disaster {
          <span class="lost">"{entry.lost} lost"</span>
        } else {
          "{@entries.cell_text(entry, field)}"
        }
      }
    </data_table.Table>
  </section>
}
