// The bags that are at the desk, from the earliest arrival.
import locale
import extra/data_table
import widgets/relative_time { RelativeTime }
import ../../share/stages { Stage }
import ../../src/desk { ShelvedBag }
import ./suitcase { BagLink }

table status_of(stage: Stage) -> Str {
  :unmatched => "Unclaimed"
  :suggested => "Ready to compare"
  else       => stage.label
}

fn columns() -> List<data_table.Column> {
  [
    data_table.column("bag", "Bag"),
    data_table.column("flight", "Flight"),
    data_table.column("landed", "Landed"),
    data_table.column("shelf", "Shelf"),
    data_table.column("stage", "Status"),
    data_table.column("arrived_at", "Taken in"),
  ]
}

pub view ShelfList(bags: List<ShelvedBag>) {
  live table = data_table.table(bags, line => line.id, columns(), default_sort: "arrived_at")

  <data_table.Table table={@table} label="At the desk" empty="No bags are at the desk.">
    view cell(line, field) {
      match field {
        "bag" => <BagLink id={line.id} color={line.color} size={line.size} title={line.bag}/>
        "landed" => "{locale.date(line.landed, :month_and_day)}"
        "stage" => <span class="badge {line.stage.tone}">{status_of(line.stage)}</span>
        "arrived_at" => <RelativeTime at={line.arrived_at} is_past={true}/>
        else => "{@table.cell_text(line, field)}"
      }
    }
  </data_table.Table>
  if not bags.is_empty() { <data_table.Footer table={@table}/> }
}
