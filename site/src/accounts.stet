// The books for the service so far: where the eggs went, and who waited for what.
import fields
import extra/data_table
import ./game
import ./playback
import ./rules/crew { Cook }
import ./rules/food { Food, Ledger, Mishap }
import ./rules/spans { Delay }
import ./wording { loss, minutes, words_for }

pub view Eggs(food: Food) {
  live eggs = food.ledger()
  live shares = [
    ("Unused", @eggs.unused),
    ("In progress", @eggs.in_progress),
    ("Served", @eggs.served),
    ("Spoiled", @eggs.spoiled),
  ]

  <section class="panel eggs" aria-label="Eggs">
    <header><h2>"All {food.stock.total()} eggs"</h2></header>
    <div class="shares">
      for at, (_, count) in @shares key at {
        <span class="share-{at}" style.flex-grow={count}></span>
      }
    </div>
    <dl>
      for at, (label, count) in @shares key at {
        <div class="share-{at}"><dt>{label}</dt><dd>"{count}"</dd></div>
      }
    </dl>
    if food.stock is :apiece(_) { <EggsByCook food={food}/> }
    if @eggs.spoiled > 0 {
      <ul>
        for mishap in Mishap.all {
          if food.lost_to(mishap) > 0 { <li>{loss(mishap, food.lost_to(mishap))}</li> }
        }
      </ul>
    }
  </section>
}

pub data EggRow { cook: Text, unused: Int, in_progress: Int, served: Int, spoiled: Int }
pub EggRow is fields.Fields

view EggsByCook(food: Food) {
  live rows = Cook.all.map(cook => {
    Ledger { unused, in_progress, served, spoiled } = food.ledger_of(cook)
    EggRow { cook: cook.label, unused, in_progress, served, spoiled }
  })

  live columns = [
    data_table.column("cook", "Cook", sortable: false),
    data_table.column("unused", "Unused", sortable: false, numeric: true),
    data_table.column("in_progress", "In progress", sortable: false, numeric: true),
    data_table.column("served", "Served", sortable: false, numeric: true),
    data_table.column("spoiled", "Spoiled", sortable: false, numeric: true),
  ]
  live table = data_table.table(@rows, row => row.cook, @columns)

  <div class="by-cook">
    <data_table.Table table={@table} label="Each cook's eggs" cards={false}/>
  </div>
}

pub data DelayRow { cook: Text, thing: Text, holder: Text, times: Int, ticks: Int }
pub DelayRow is fields.Fields

fn row_for(delay: Delay) -> DelayRow {
  words = words_for(delay.holdup.obstacle)
  DelayRow {
    cook: delay.holdup.cook.label,
    thing: words.thing,
    holder: words.held_by,
    times: delay.times,
    ticks: delay.ticks,
  }
}

pub view Delays() {
  // Each cook can wait for four things from two holders, and for any pan from four pairs of them.
  // That's 36 rows at most, which all have to be on the one page.
  var query = data_table.Query { page_size: 36 }
  live activities = spans.of_all_cooks(game.service.frames)
  live rows = spans.delays(spans.up_to(@activities, playback.tick)).map(row_for)
  live columns = [
    data_table.column("cook", "Cook"),
    data_table.column("thing", "Waited for"),
    data_table.column("holder", "Held by"),
    data_table.column("times", "Times", numeric: true),
    data_table.column("ticks", "Minutes", numeric: true),
  ]

  live table = data_table.table(
    @rows,
    row => "{row.cook} {row.thing} {row.holder}",
    @columns,
    @query,
    on.query: @query = value,
  )

  <section class="panel delays" aria-label="Waits">
    <header><h2>"Who waited for what"</h2></header>
    <data_table.Table
      table={@table}
      label="Waits so far"
      empty="Nobody has waited yet."
      cards={false}
    >
      view cell(row, field) {
        if field == "ticks" { {minutes(row.ticks)} } else { {@table.cell_text(row, field)} }
      }
    </data_table.Table>
  </section>
}
