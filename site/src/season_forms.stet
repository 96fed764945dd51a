// The planner's dialogs for a season.
import calls
import editing { Draft }
import router
import widgets/dialog
import ../../share/plan { Plan }
import ../../src/seasons { SeasonDetails }
import ./layout { Field }

pub view NewSeasonDialog(on.close) {
  <dialog.Dialog aria-label="Start a season" on.close={on.close()}>
    <form
      on.submit={
        id = await Server.seasons.add(form)
        router.push("/seasons/{id}/packing")
      }
    >
      <h2>"Start a season"</h2>
      <Field label="Name" name="name" placeholder="Gold 2027" required autocomplete="off"/>
      <div class="pair">
        <Field label="First Monday" name="starts" type="date" required/>
        <Field label="Weeks" name="weeks" inputmode="numeric" value="32" required/>
      </div>
      <p class="muted">
        "Count from the first week of packing to the last week of loading. You can add weeks later."
      </p>
      <footer>
        <button type="button" on.click={on.close()}>"Close"</button>
        <button class="primary">"Add season"</button>
      </footer>
    </form>
  </dialog.Dialog>
}

pub view EditSeasonDialog(plan: Plan, on.close) {
  live decision = calls.deciding_on(plan.packing)
  var draft = Draft.of(SeasonDetails { name: plan.name, weeks: plan.weeks() })

  fn delete() {
    question = "Delete {plan.name}, with its packing estimate?"
    if await dialog.confirm(question, accept: "Delete", is_destructive: true) {
      await Server.seasons.delete(plan.id, @decision.seen)
      router.replace("/")
    }
  }

  <dialog.Dialog aria-label="Edit a season" on.close={on.close()}>
    <form
      edits={edit @draft}
      key={plan.id}
      on.submit={
        await Server.seasons.update(plan.id, form)
        on.close()
      }
    >
      <h2>{plan.name}</h2>
      <div class="pair">
        <Field label="Name" value={edit @draft.name} required autocomplete="off"/>
        <Field label="Length in weeks" value={edit @draft.weeks} inputmode="numeric" required/>
      </div>
      <footer>
        <button type="button" class="ghost danger aside" on.click={await delete()}>
          "Delete season"
        </button>
        <button type="button" on.click={on.close()}>"Close"</button>
        <button class="primary">"Save"</button>
      </footer>
    </form>
  </dialog.Dialog>
}
