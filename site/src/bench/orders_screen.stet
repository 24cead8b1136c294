// Every customer's orders, for staff.
import fields
import locale
import extra/data_table { DataTable, FilterOption, Query }
import /share/bone { Dollars, Quality }
import /share/ordering { Stage }
import /share/text_direction { isolate }
import /src/tracking { OrderSummary }
import ../layout { Shell }
import ../order_parts { StageBadge, UrgentBadge }
import ../words

data Row {
  number: Int,
  institution: Text,
  customer: Text,
  bone: List<Text>,
  quality: List<Quality>,
  tally: Text,
  stage: Stage,
  is_urgent: Bool,
  total: Dollars,
  placed_at: Moment,
}

Row is fields.Fields

fn Row.new(order: OrderSummary) -> Row {
  OrderSummary { number, institution, customer, items, stage, is_urgent, total, placed_at } = order
  Row {
    number,
    institution,
    customer,
    bone: Set.of(items.map(it => isolate(it.bone))).keys(),
    quality: Quality.all.filter(quality => items.any(it => it.item.quality == quality)),
    tally: words.tally(items),
    stage,
    is_urgent,
    total,
    placed_at,
  }
}

fn columns() -> List<data_table.Column> {
  stages = Stage.all.map(it => FilterOption { value: it.name, label: it.label })
  qualities = Quality.all.map(it => FilterOption { value: it.name, label: it.label })
  [
    data_table.column("number", "Order", cell_class: "card-top"),
    data_table.column("institution", "For", cell_class: "wrap", also_shows: ["customer"]),
    data_table.column("bone", "Bone", filter: true, cell_class: "wrap"),
    data_table.column("quality", "Quality", options: qualities),
    data_table.column("tally", "Casts", sortable: false, cell_class: "wrap"),
    data_table.column("stage", "Status", options: stages, cell_class: "card-top"),
    data_table.column("total", "Total"),
    data_table.column("placed_at", "Ordered"),
  ]
}

view OrdersScreen(
  edit search: Text = "",
  edit filter: Text = "",
  edit sort: Text = "",
  edit page: Int = 1,
  edit page_size: Int = 25,
) at "/all-orders" in Shell {
  live orders = await Server.tracking.all()
  live rows = @orders.map(order => Row(order))
  live query = Query {
    search: @search,
    filter: @filter,
    sort: @sort,
    page: @page,
    page_size: @page_size,
  }

  live table = data_table.table(
    @rows,
    row => "{row.number}",
    columns(),
    @query,
    default_sort: "-number",
    on.query: (@search, @filter, @sort, @page, @page_size) = value.parts(),
  )

  <title>"Orders"</title>
  <h1>"Orders"</h1>
  <DataTable table={@table} label="Orders" empty="Nobody has ordered yet.">
    view cell(row, field) {
      match field {
        "number" => <a class="row-link" href="/orders/{row.number}">"{row.number}"</a>
        "institution" => <div>
          {isolate(row.institution)}<br/><small class="muted">{isolate(row.customer)}</small>
        </div>
        "quality" => <span class="qualities">
          for quality in row.quality { <span class="badge {quality.name}">{quality.label}</span> }
        </span>
        "stage" => <span class="standing">
          <StageBadge stage={row.stage}/>
          if row.is_urgent { <UrgentBadge/> }
        </span>
        "total" => "{words.dollars(row.total)}"
        "placed_at" => "{locale.moment_date(row.placed_at)}"
        else => "{@table.cell_text(row, field)}"
      }
    }
  </DataTable>
}
