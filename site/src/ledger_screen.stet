// Every report, in a table that the desk can search. The query is kept in the address.
import locale
import extra/data_table { DataTable, FilterOption, Query }
import widgets/relative_time { RelativeTime }
import ../../share/bags { Side }
import ../../share/stages { Stage }
import ../../src/ledger { Line }
import ./layout { Shell }
import ./progress { StageBadge }
import ./suitcase { BagLink }

table side_label(side: Side) -> Str {
  :lost => "Lost"
  :held => "Held"
}

fn columns() -> List<data_table.Column> {
  sides = Side.all.map(side => FilterOption { value: side.name, label: side_label(side) })
  stages = Stage.all.map(stage => FilterOption { value: stage.name, label: stage.label })
  [
    data_table.column("bag", "Bag"),
    data_table.column("side", "Lost or held", options: sides),
    data_table.column("traveler", "Traveler"),
    data_table.column("flight", "Flight"),
    data_table.column("landed", "Landed"),
    data_table.column("stage", "Status", options: stages),
    data_table.column("filed_at", "Reported"),
  ]
}

fn query_of(search: Str, filter: Str, sort: Str, page: Int, page_size: Int) -> Query {
  Query { search, filter, sort, page, page_size }
}

view LedgerScreen(
  edit search: Text = "",
  edit filter: Text = "",
  edit sort: Text = "",
  edit page: Int = 1,
  edit page_size: Int = 25,
) at "/reports" in Shell {
  // An awaited call can only use the view's parameters, so it can't be given `@query`.
  live found = await Server.ledger.page(query_of(@search, @filter, @sort, @page, @page_size))
  live query = query_of(@search, @filter, @sort, @page, @page_size)

  live table = data_table.table(
    @found.rows,
    line => line.id,
    columns(),
    @query,
    default_sort: "-filed_at",
    server_total: @found.total,
    is_loading: @found.query != @query,
    on.query: (@search, @filter, @sort, @page, @page_size) = value.parts(),
  )

  <title>"All reports"</title>
  <main class="flow">
    <header><h1>"All reports"</h1></header>
    <DataTable table={@table} label="Reports" empty="Nobody has reported a bag yet.">
      view cell(line, field) {
        match field {
          "bag" => <BagLink id={line.id} color={line.color} size={line.size} title={line.bag}/>
          "side" => <span class="eyebrow {line.side.name}">{side_label(line.side)}</span>
          "traveler" => <TravelerName line={line}/>
          "landed" => "{locale.date(line.landed)}"
          "stage" => <StageBadge stage={line.stage}/>
          "filed_at" => <RelativeTime at={line.filed_at} is_past={true}/>
          else => "{@table.cell_text(line, field)}"
        }
      }
    </DataTable>
  </main>
}

view TravelerName(line: Line) {
  <span>{line.traveler}</span>
  if line.is_disabled { " " <span class="badge danger">"Account disabled"</span> }
}
