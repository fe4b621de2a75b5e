// The last day's two tables: how everyone did, and every swap that you made.
import fields
import extra/data_table { Query, column }
import ../game
import ../rules/calendar { Day }
import ../rules/classmates { Collector, collectors }
import ../rules/fence
import ../rules/hindsight
import ../rules/stickers { sticker_count }
import ./exchange { Exchange }
import ./words

data Standing { place: Int, name: Text, stickers: Int, pages: Int, fence: Int, points: Int }
Standing is fields.Fields

fn standing(who: Collector) -> Standing {
  board = game.term.scoreboard
  Standing {
    place: board.place(who),
    name: who.label(),
    stickers: sticker_count - game.term.playground.hand(who).missing().size,
    pages: board.pages(who),
    fence: fence.packets_had(game.term.fence_trades, who),
    points: board.points(who),
  }
}

pub view Standings() {
  live rows = collectors.map(standing)
  live columns = [
    column("place", "Place"),
    column("name", "Collector"),
    column("stickers", "Stickers", numeric: true),
    column("pages", "Pages", numeric: true),
    column("fence", "Fence", hidden: not game.term.has_fence, numeric: true),
    column("points", "Points", numeric: true),
  ]
  live table = data_table.table(@rows, row => row.name, @columns, default_sort: "place")

  <section class="report standings">
    <h3>"The class"</h3>
    if game.term.has_fence {
      <small>"Under Fence is how many packets each had from the infants."</small>
    }
    <data_table.Table table={@table} label="The class" cards={false}>
      view cell(row, field) {
        text = if field == "place" {
          words.ordinal(row.place)
        } else {
          @table.cell_text(row, field)
        }
        <span class.yours={row.name == Collector.you.label()}>{text}</span>
      }
    </data_table.Table>
  </section>
}

// `position` is the swap's place among yours.
data SwapRow { position: Int, day: Day, partner: Text, profit: Int }
SwapRow is fields.Fields

pub view SwapLog() {
  live swaps = hindsight.yours(game.term.swaps)
  live rows = List.filled_by(@swaps.size, position => SwapRow {
    position,
    day: @swaps[position].day,
    partner: @swaps[position].deal.partner.label,
    profit: hindsight.profit(game.term.playground.run, @swaps[position]),
  })

  // The pictures get all the width that the other columns leave.
  live columns = [
    column("day", "Day", width: 156),
    column("partner", "With", width: 72),
    column("pictures", "Gave → got", has_data: false),
    column("profit", "True gain", width: 96, numeric: true),
  ]

  // One page holds every row. A table without pages would draw only those that are in view.
  var query = Query {}
  live whole = Query { ..@query, page_size: @rows.size }
  live table =
    data_table.table(@rows, row => "{row.position}", @columns, @whole, on.query: @query = value)

  if @swaps.is_empty() { return }
  <section class="report swap-log">
    <h3>"All your swaps " <small>"{words.gain(@rows.sum(row => row.profit))} in all"</small></h3>
    <data_table.Table table={@table} label="All your swaps">
      view cell(row, field) {
        deal = @swaps.get(row.position)?.deal else return
        match field {
          "day" => "{words.date(row.day)}"
          "partner" => "{row.partner}"
          "pictures" => <Exchange gives={deal.gives} gets={deal.gets}/>
          else => "{words.gain(row.profit)}"
        }
      }
    </data_table.Table>
  </section>
}
