// A pair of wells, with the lead's button for confirming or dissolving it.
import calls
import icons { Icon }
import widgets/dialog
import widgets/toasts
import ../../src/cards { Summary }
import ../../src/pairs { Pair }
import ../../src/twins { Twins }
import ./well_parts { DepthTag, Distance, TwinsMark, WellLink, short_date }

fn names(pair: Pair) -> Text { "{pair.shallow.name} and {pair.deep.name}" }

pub view PairList(pairs: List<Pair>, twins: List<Twins>, may_decide: Bool) {
  <ul class="pairs">
    for pair in pairs key "{pair.shallow.code} {pair.deep.code}" {
      is_confirmed = pair.confirmed_at is not none
      <li class={if is_confirmed { "confirmed" } else { "suggested" }}>
        <Half well={pair.shallow} twins={twins}/>
        <div class="between">
          <Icon name={if is_confirmed { icons.link } else { icons.plus }}/>
          <Distance meters={pair.meters_apart} is_too_far={pair.is_too_far}/>
        </div>
        <Half well={pair.deep} twins={twins}/>
        if may_decide {
          if is_confirmed { <DissolveButton pair={pair}/> } else { <ConfirmButton pair={pair}/> }
        } else if is_confirmed {
          <span class="badge success">"Confirmed"</span>
        } else {
          <span class="badge primary">"For the lead to confirm"</span>
        }
      </li>
    }
  </ul>
}

view Half(well: Summary, twins: List<Twins>) {
  <div>
    <WellLink well={well}/>
    <small>
      <DepthTag depth={well.depth} meters={well.meters}/>
      <span>"{well.code} · agreed {short_date(well.since)}"</span>
    </small>
    <TwinsMark code={well.code} twins={twins}/>
  </div>
}

view ConfirmButton(pair: Pair) {
  live decision = calls.deciding_on(pair)

  <button
    class="primary"
    aria-label="Confirm pair: {names(pair)}"
    on.click={
      await Server.pairs.confirm(@decision.seen)
      toasts.show("{names(pair)} are now a pair.", kind: :success)
    }
  >
    "Confirm pair"
  </button>
}

view DissolveButton(pair: Pair) {
  live decision = calls.deciding_on(pair)

  <button
    class="ghost"
    aria-label="Dissolve: {names(pair)}"
    on.click={
      is_sure = await dialog.confirm(
        "Dissolve this pair?",
        detail: "{names(pair)} stay willing, and can be paired again.",
        accept: "Dissolve pair",
        is_destructive: true,
      )
      if is_sure { await Server.pairs.dissolve(@decision.seen) }
    }
  >
    "Dissolve"
  </button>
}
