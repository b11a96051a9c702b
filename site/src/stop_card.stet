// One visit to make, with all that's needed at the door.
import icons { Icon }
import time
import ../../src/rounds { LastVisit, Stop }
import ./visit_dialog { RecordButton }
import ./well_parts { ContactLines, DepthTag, WellLink, short_date }

pub view StopCard(stop: Stop, today: time.Date, shows_worker: Bool, on.record) {
  live well = stop.card.well

  <article class="card stop">
    <div>
      <h3><WellLink well={@well}/></h3>
      <p class="row muted">
        <DepthTag depth={@well.depth} meters={@well.meters}/>
        <span>
          "{stop.card.neighborhood} · {@well.code}"
          if shows_worker { " · {stop.card.worker}" }
        </span>
        if stop.return_on is some(day) { <ReturnBadge day={day} today={today}/> }
      </p>
    </div>
    <ContactLines
      address={stop.address}
      position={stop.position}
      phone={stop.phone}
      directions={stop.directions}
    />
    if stop.last_visit is some(visit) { <LastVisitLine visit={visit}/> }
    <RecordButton well={@well} is_primary={stop.worth is :completes_pair} on.click={on.record()}/>
  </article>
}

view ReturnBadge(day: time.Date, today: time.Date) {
  <span class="badge" class.primary={day == today} class.danger={day < today}>
    <Icon name={icons.calendar}/>
    if day < today {
      "Was due {short_date(day)}"
    } else if day == today {
      "Due today"
    } else {
      "Come back {short_date(day)}"
    }
  </span>
}

view LastVisitLine(visit: LastVisit) {
  <p class="last-visit">
    "{short_date(visit.day)}: {visit.outcome}."
    if not visit.note.is_blank() { " {visit.note}" }
  </p>
}
