// The lead's form for handing owners to a field worker.
import calls
import widgets/dialog
import ../../src/assignments { Assignment }
import ../../src/people

// `chosen` has the owners as they were when this opened.
pub view AssignDialog(chosen: List<Assignment>, on.close) {
  live everyone = Server.people.list()
  live decision = calls.deciding_on(chosen)
  live title = "Assign {chosen.size.with_noun("owner", "owners")}"

  <dialog.AlertDialog aria-label={@title} on.close={on.close()}>
    <form
      on.submit={
        await Server.assignments.assign(@decision.seen, form)
        await on.close()
      }
    >
      <hgroup>
        <h2>{@title}</h2><p>"A field worker stops seeing an address once it's handed on."</p>
      </hgroup>
      <label>
        "Assign to"
        <select name="worker_id" required>
          <option value="">"Choose…"</option>
          // People choose their own names, so the address goes first, where no name can hide it.
          for person in (@everyone else []) if person.may_take_owners {
            <option value={person.id}>
              "{person.email} · {person.name} ({person.owner_count.with_noun("owner", "owners")})"
            </option>
          }
        </select>
      </label>
      <footer>
        <button class="primary">"Assign"</button>
        <button type="button" on.click={on.close()}>"Cancel"</button>
      </footer>
    </form>
  </dialog.AlertDialog>
}
