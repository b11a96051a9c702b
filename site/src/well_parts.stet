// The small pieces that show a well, the same way on every screen.
import icons { Icon }
import locale
import time
import ../../share/positions { Position }
import ../../share/terms { Depth, Standing }
import ../../src/cards { Card, Summary }
import ../../src/twins { Twins }

pub fn short_date(day: time.Date) -> Text { locale.date(day, :month_and_day) }

pub view WellLink(well: Summary) {
  <a class="well-link" href="/owners/{well.code}">{well.name}</a>
}

pub view DepthTag(depth: Depth, meters: Int? = none) {
  <span class="depth {depth.name}">
    {depth.label}
    if meters is some(number) { ", {number} m" }
  </span>
}

table tone(standing: Standing) -> Literal {
  :waiting                   => "warning"
  :ready                     => "primary"
  :paired                    => "success"
  :refused or :withdrawn     => "danger"
  :undecided or :not_visited => "neutral"
}

pub view StandingBadge(standing: Standing, depth: Depth) {
  <span class="badge {tone(standing)}">
    if standing is :waiting {
      <Icon name={icons.hourglass}/>"Waiting for a {depth.other().name} well"
    } else {
      {standing.label}
    }
  </span>
}

pub view PositionMark(is_needed: Bool) {
  if is_needed {
    <span class="needs-position danger">"Needs a position"</span>
  }
}

// Draws nothing if this well has no twin.
pub view TwinsMark(code: Text, twins: List<Twins>) {
  if twins.first_where(it => it.codes.has(code)) is some(found) {
    <span class="twins danger">
      "May be listed twice: "
      for i, other in found.codes.filter(it => it != code) key other {
        if i > 0 { ", " }
        <a href="/owners/{other}">{other}</a>
      }
    </span>
  }
}

// Draws nothing if there's no distance.
pub view Distance(meters: Int?, is_too_far: Bool) {
  if meters is some(number) {
    <span class="distance">"{number.with_commas()} m apart"</span>
  }
  if is_too_far { <span class="badge danger too-far">"Too far apart"</span> }
}

// Goes at the end of a line about a neighborhood.
pub view GreatestDistance(meters: Int?) {
  if meters is some(number) { " · greatest distance {number.with_commas()} m" }
}

pub view WellRow(card: Card) {
  <li>
    <div>
      <WellLink well={card.well}/>
      <small>"{card.well.code} · {card.worker}"</small>
      <PositionMark is_needed={card.needs_position}/>
    </div>
    <StandingBadge standing={card.standing} depth={card.well.depth}/>
  </li>
}

pub view ContactLines(address: Str, position: Position?, phone: Str, directions: Str) {
  <address class="facts">
    <p><Icon name={icons.map_pin}/>{address}</p>
    if position is some(known) {
      <p class="position"><Icon name={icons.locate_fixed}/>"{known}"</p>
    }
    if not directions.is_blank() {
      <p class="muted"><Icon name={icons.signpost}/>{directions}</p>
    }
    if not phone.is_blank() {
      <p><Icon name={icons.phone}/><a href={Href.tel(phone)}>{phone}</a></p>
    }
  </address>
}
