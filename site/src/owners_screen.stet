// The whole book, to search and filter.
import fields
import icons { Icon }
import extra/data_table { DataTable, FilterOption, Query, column }
import ../../share/terms { Depth, Standing }
import ../../src/account
import ../../src/assignments { Assignment }
import ../../src/cards { Card }
import ../../src/owners
import ./assign_dialog { AssignDialog }
import ./layout { Shell }
import ./well_parts { DepthTag, PositionMark, StandingBadge }

data OwnerRow {
  name: Text,
  code: Text,
  neighborhood: Text,
  depth: Depth,
  standing: Standing,
  needs_position: Bool,
  worker: Text,
}

OwnerRow is fields.Fields

fn OwnerRow.new(card: Card) -> OwnerRow {
  Card { well, neighborhood, standing, needs_position, worker, .. } = card
  OwnerRow {
    name: well.name,
    code: well.code,
    neighborhood,
    depth: well.depth,
    standing,
    needs_position,
    worker,
  }
}

fn columns() -> List<data_table.Column> {
  depths = Depth.all.map(it => FilterOption { value: it.name, label: it.label })
  standings = Standing.all.map(it => FilterOption { value: it.name, label: it.label })
  [
    column("name", "Owner", cell_class: "wrap"),
    column("code", "Code", cell_class: "card-top"),
    column("neighborhood", "Neighborhood", filter: true),
    column("depth", "Depth", options: depths),
    column("standing", "Status", options: standings),
    column("worker", "Field worker", filter: true),
  ]
}

view OwnersScreen(
  edit search: Text = "",
  edit filter: Text = "",
  edit sort: Text = "",
  edit page: Int = 1,
  edit page_size: Int = 25,
) at "/owners" in Shell {
  live me = await Server.account.me()
  live cards = await Server.owners.list()
  live rows = @cards.map(card => OwnerRow(card))
  live query = Query {
    search: @search,
    filter: @filter,
    sort: @sort,
    page: @page,
    page_size: @page_size,
  }

  live table = data_table.table(
    @rows,
    row => row.code,
    columns(),
    @query,
    selectable: @me.is_lead,
    on.query: (@search, @filter, @sort, @page, @page_size) = value.parts(),
  )
  var assigning: List<Assignment>? = none

  fn assign_selected() {
    @assigning =
      @table.rows_when_selected().map(row => Assignment { code: row.code, worker: row.worker })
  }

  <title>"Owners"</title>
  <header>
    <hgroup>
      <h1>"Owners"</h1><p>"{@rows.size.with_noun("well is", "wells are")} in the book."</p>
    </hgroup>
    if @me.does_field_work {
      <a class="button primary" href="/owners/new"><Icon name={icons.plus}/>"List an owner"</a>
    }
  </header>
  <DataTable table={@table} label="Owners" empty="Nobody has been listed yet.">
    view cell(row, field) {
      match field {
        "name" => <a class="well-link" href="/owners/{row.code}">{row.name}</a>
        "depth" => <DepthTag depth={row.depth}/>
        "standing" => <span>
          <StandingBadge standing={row.standing} depth={row.depth}/>
          <PositionMark is_needed={row.needs_position}/>
        </span>
        else => "{@table.cell_text(row, field)}"
      }
    }
    view buttons() {
      if @me.is_lead {
        <button disabled={@table.selected.size == 0} on.click={assign_selected()}>
          "Assign selected"
        </button>
      }
    }
  </DataTable>
  if @assigning is some(chosen) {
    <AssignDialog
      chosen={chosen}
      on.close={
        @assigning = none
        @table.clear_selection()
      }
    />
  }
}
