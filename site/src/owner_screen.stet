// One owner and their well.
import calls
import icons { Icon }
import locale
import router
import widgets/dialog
import ../../share/terms { history_lines }
import ../../src/account
import ../../src/assignments { Assignment }
import ../../src/cards { Card, Summary }
import ../../src/owners { Details }
import ../../src/pairs
import ../../src/twins
import ../../src/visits { HistoryLine }
import ./assign_dialog { AssignDialog }
import ./layout { Shell }
import ./pair_parts { PairList }
import ./visit_dialog { RecordButton, VisitDialog }
import ./well_parts { ContactLines, DepthTag, PositionMark, StandingBadge, TwinsMark, short_date }

view OwnerScreen(code: Text, edit lines: Size = history_lines) at "/owners/{code}" in Shell {
  live me = await Server.account.me()
  live page = await Server.owners.one(code)
  live history = await Server.visits.history(code, most: @lines)
  live options = await Server.pairs.of_well(code)
  live all_twins = await Server.twins.near(code)
  live card = @page.card
  live well = @card.well
  var is_recording = false

  <title>{@well.name}</title>
  <header>
    <hgroup>
      <h1>{@well.name}</h1>
      <p class="row">
        <DepthTag depth={@well.depth} meters={@well.meters}/>
        <span>
          "{code} in " <a href="/neighborhoods/{@well.neighborhood_id}">{@card.neighborhood}</a>
        </span>
        <StandingBadge standing={@card.standing} depth={@well.depth}/>
        <PositionMark is_needed={@card.needs_position}/>
        <TwinsMark code={code} twins={@all_twins}/>
      </p>
    </hgroup>
    if @me.is_lead and @card.standing is not :paired { <RemoveButton well={@well}/> }
    if @card.may_work_on {
      <a class="button" href="/owners/{code}/edit"><Icon name={icons.pencil}/>"Edit"</a>
      <RecordButton
        well={@well}
        is_primary={@well.consent is :undecided}
        on.click={@is_recording = true}
      />
    }
  </header>
  if @is_recording {
    <VisitDialog card={@card} on.close={@is_recording = false}/>
  }
  if not @options.is_empty() {
    <section>
      <h2>
        if @card.standing is :paired { "Their pair" } else { "Possible pairs" }
      </h2>
      if @card.standing is :waiting {
        <p class="muted">"These counterparts are suggested for owners who agreed earlier."</p>
      }
      <PairList pairs={@options} twins={@all_twins} may_decide={@me.is_lead}/>
    </section>
  }
  <div class="columns">
    <section>
      <h2>"Address"</h2>
      <AddressBox details={@page.details}/>
      <WorkerLine card={@card} may_assign={@me.is_lead}/>
    </section>
    if not @history.is_empty() {
      <History
        lines={@history}
        may_have_more={@history.size == @lines}
        on.more={@lines += history_lines}
      />
    }
  </div>
}

view RemoveButton(well: Summary) {
  live decision = calls.deciding_on(well)

  <button
    class="ghost"
    on.click={
      is_sure = await dialog.confirm(
        "Remove {well.name} from the book?",
        detail: "Their address and history go too, so nothing will show that they've been asked. This can't be undone.",
        accept: "Remove entry",
        is_destructive: true,
      )
      if is_sure {
        await Server.owners.remove(@decision.seen)
        router.replace("/neighborhoods/{well.neighborhood_id}")
      }
    }
  >
    "Remove"
  </button>
}

view AddressBox(details: Details?) {
  <div class="private stack">
    if details is some(known) {
      <ContactLines
        address={known.address}
        position={known.position}
        phone={known.phone}
        directions={known.directions}
      />
    }
    <p class="lock-note">
      <Icon name={icons.lock}/>"Only this owner's field worker and the study lead see the address."
    </p>
  </div>
}

view WorkerLine(card: Card, may_assign: Bool) {
  var assigning: Assignment? = none

  <div class="row">
    <p>"Field worker: " <strong>{card.worker}</strong></p>
    if may_assign {
      <button
        class="small"
        on.click={@assigning = Assignment { code: card.well.code, worker: card.worker }}
      >
        "Reassign"
      </button>
    }
  </div>
  if @assigning is some(chosen) {
    <AssignDialog chosen={[chosen]} on.close={@assigning = none}/>
  }
}

view History(lines: List<HistoryLine>, may_have_more: Bool, on.more) {
  <section>
    <h2>"History"</h2>
    <ol class="history">
      for i, line in lines key i {
        <li>
          <strong>
            {line.what}
            if line.day is some(day) { ", on {short_date(day)}" }
          </strong>
          <small>"{line.who} · {locale.date_time(line.at, zone: "Asia/Jakarta")}"</small>
          if not line.note.is_blank() { <p>{line.note}</p> }
        </li>
      }
    </ol>
    if may_have_more { <button on.click={on.more()}>"Show earlier"</button> }
  </section>
}
