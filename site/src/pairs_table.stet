// The confirmed pairs, as a table and as a sheet for the researchers.
import browser
import csv
import fields
import icons { Icon }
import locale
import time
import extra/data_table { DataTable, column }
import ../../share/places
import ../../src/cards { Summary }
import ../../src/pairs { Pair, PlacePairs }
import ../../src/twins { Twins }
import ./well_parts { Distance, TwinsMark }

data Half { code: Text, name: Text, meters: Int? }

data PairRow {
  neighborhood: Text,
  city: Text,
  shallow: Half,
  deep: Half,
  meters_apart: Int?,
  is_too_far: Bool,
  confirmed: time.Date,
}

Half is fields.Fields
PairRow is fields.Fields

fn Half.new(well: Summary) -> Half {
  Half { code: well.code, name: well.name, meters: well.meters }
}

fn row_for(place: PlacePairs, pair: Pair) -> PairRow? {
  PairRow {
    neighborhood: place.plan.name,
    city: place.plan.city.label,
    shallow: Half(pair.shallow),
    deep: Half(pair.deep),
    meters_apart: pair.meters_apart,
    is_too_far: pair.is_too_far,
    confirmed: places.jakarta_date(try pair.confirmed_at),
  }
}

pub view PairsTable(places: List<PlacePairs>, twins: List<Twins>) {
  live rows = places.flat_map(place => place.confirmed.filter_map(pair => row_for(place, pair)))
  live columns = [
    column("neighborhood", "Neighborhood", filter: true),
    column("shallow.name", "Shallow well", cell_class: "wrap", also_shows: ["shallow.code"]),
    column("deep.name", "Deep well", cell_class: "wrap", also_shows: ["deep.code"]),
    column("meters_apart", "Distance"),
    column("confirmed", "Confirmed"),
  ].filter(it => it.field != "meters_apart" or @rows.any(row => row.meters_apart is not none))
  live table = data_table.table(@rows, row => row.deep.code, @columns, default_sort: "neighborhood")

  <section>
    <h2>"Confirmed " <span class="count">"{@rows.size}"</span></h2>
    <DataTable table={@table} label="Confirmed pairs" empty="No pairs have been confirmed yet.">
      view cell(row, field) {
        match field {
          "shallow.name" => <WellCell well={row.shallow} twins={twins}/>
          "deep.name" => <WellCell well={row.deep} twins={twins}/>
          "meters_apart" => <Distance meters={row.meters_apart} is_too_far={row.is_too_far}/>
          "confirmed" => "{locale.date(row.confirmed)}"
          else => "{@table.cell_text(row, field)}"
        }
      }
      view buttons() {
        <button
          disabled={@rows.is_empty()}
          on.click={Files.download(File([sheet(@rows)], "well-pairs.csv"))}
        >
          <Icon name={icons.download}/>"Download all"
        </button>
      }
    </DataTable>
  </section>
}

view WellCell(well: Half, twins: List<Twins>) {
  <span>
    <a class="well-link" href="/owners/{well.code}">{well.name}</a>
    if well.meters is some(meters) { <span class="muted">" · {meters} m"</span> }
    <TwinsMark code={well.code} twins={twins}/>
  </span>
}

// The sheet has codes and no names, whoever downloads it, so that it can be passed around.
fn sheet(rows: [PairRow]) -> Text {
  var writer = csv.Writer.for_people(',')
  writer.write_row([
    "Neighborhood", "City", "Shallow well", "Shallow meters", "Deep well", "Deep meters",
    "Confirmed",
  ])
  for row in rows {
    cells: List<Text> = [
      row.neighborhood,
      row.city,
      row.shallow.code,
      meters_text(row.shallow),
      row.deep.code,
      meters_text(row.deep),
      "{row.confirmed}",
    ]
    writer.write_row(cells)
  }

  "\u{feff}{writer.take_text()}"  // Excel needs that mark to read the text as UTF-8.
}

fn meters_text(well: Half) -> Text {
  if well.meters is some(meters) { "{meters}" } else { "" }
}
