// A neighborhood's progress, drawn as a slice through the ground. Each pair that it needs is a
// shallow well and a deep one, which fill in as owners agree.
import icons { Icon }
import ../../share/tally { Tally }
import ../../share/terms { Depth }

table Fill | label: Str {
  paired   | "Paired"
  ready    | "Ready to confirm"
  alone    | "Waiting for a counterpart"
  missing  | "Still to find"
}

fn fill_at(tally: Tally, slot: Int, depth: Depth) -> Fill {
  if slot < tally.confirmed { return :paired }
  if slot < tally.confirmed + tally.matches() { return :ready }

  // Waiting deep wells come after the shallow ones, since two in one slot would look like a pair.
  skipped = if depth is :deep { tally.shallow.willing - tally.matches() } else { 0 }
  place_in_line = slot - tally.confirmed - skipped
  if tally.matches() <= place_in_line < tally.pool(depth).willing { :alone } else { :missing }
}

// The words around it say all that it shows.
pub view CrossSection(tally: Tally) {
  <div class="cross-section" class.dense={tally.needed > 5} aria-hidden="true">
    for slot in 0..tally.needed {
      <div class="slot" class.tied={slot < tally.confirmed}>
        for depth in Depth.all {
          <span class="bore {depth.name}" data-fill={fill_at(tally, slot, depth).name}></span>
        }
      </div>
    }
  </div>
}

pub view Legend() {
  <p class="legend" aria-hidden="true">
    for fill in Fill.all {
      <span><span class="bore deep" data-fill={fill.name}></span>{fill.label}</span>
    }
  </p>
}

pub view NextStep(tally: Tally) {
  live waiting = tally.waiting()
  live spares = tally.spares()

  <p class="next-step">
    <span>{what_is_left(tally)}</span>
    if tally.matches() > 0 {
      <span class="badge primary">"{tally.matches()} to confirm"</span>
    }
    if @waiting > 0 {
      <span class="badge warning"><Icon name={icons.hourglass}/>"{@waiting} waiting"</span>
    }
    if @spares > 0 {
      <span class="badge">{@spares.with_noun("spare pair", "spare pairs")}</span>
    }
  </p>
}

fn what_is_left(tally: Tally) -> Text {
  if tally.needed == 0 { return "No pairs are needed here." }
  if tally.filled() == tally.needed { return "All its pairs are confirmed." }
  if tally.missing() == 0 { return "Enough owners have agreed." }
  if tally.has_greatest_distance() { return "Lacks {tally.missing().with_noun("pair", "pairs")}." }
  lacking = Depth.all.filter(depth => tally.shortfall(depth) > 0)
  "To find: {lacking.map(depth => Text("{tally.shortfall(depth)} {depth.name}")).join(", ")}."
}
