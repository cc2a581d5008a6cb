// The counts of the birds: in all, and for each loft.
import fields
import extra/data_table

import ./game
import ./rules/loft { Loft }
import ./rules/tally { Tally }

pub data LoftRow { loft: Loft, flying: Int, home: Int, wrong_loft: Int }
pub LoftRow is fields.Fields

pub view Totals() {
  <dl class="totals">
    <div><dt>"Flying"</dt><dd>"{game.tally.flying}"</dd></div>
    <div class="home"><dt>"Home"</dt><dd>"{game.tally.home}"</dd></div>
    <div class.astray={game.tally.wrong_loft > 0}>
      <dt>"Wrong loft"</dt><dd>"{game.tally.wrong_loft}"</dd>
    </div>
  </dl>
}

fn row_of(loft: Loft) -> LoftRow {
  tally = Tally.of_loft(game.race.flock.birds, loft)
  LoftRow { loft, flying: tally.flying, home: tally.home, wrong_loft: tally.wrong_loft }
}

pub view LoftTable() {
  live columns = [
    data_table.column("loft", "Birds of", sortable: false),
    data_table.column("flying", "Flying", sortable: false),
    data_table.column("home", "Home", sortable: false),
    data_table.column("wrong_loft", "Wrong loft", sortable: false),
  ]
  live rows = Loft.all.map(loft => row_of(loft))
  live table = data_table.table(@rows, row => row.loft.name, @columns)

  <data_table.Table table={@table} label="Each loft's birds" cards={false} class="lofts">
    view cell(row, field) {
      if field == "loft" {
        <span class="swatch" style.background-color={row.loft.color}></span>
        {row.loft.label}
      } else {
        count = @table.cell_text(row, field)
        <span class.zero={count == "0"}>{count}</span>
      }
    }
  </data_table.Table>
}
