// The planner's dialogs for a season.
import router
import widgets/dialog
import ../../src/seasons
import ./layout { Field }

pub view NewSeasonDialog(on.close) {
  <dialog.Dialog aria-label="Start a season" on.close={on.close()}>
    <form
      on.submit={
        id = await Server.seasons.add(form)
        router.push("/seasons/{id}/packing")
      }
    >
      <h2>"Start a season"</h2>
      <Field label="Name" name="name" placeholder="Gold 2027" required autocomplete="off"/>
      <div class="pair">
        <Field label="First Monday" name="starts" type="date" required/>
        <Field label="Weeks" name="weeks" inputmode="numeric" value="32" required/>
      </div>
      <p class="muted">
        "Count from the first week of packing to the last week of loading. You can add weeks later."
      </p>
      <footer>
        <button type="button" on.click={on.close()}>"Close"</button>
        <button class="primary">"Add season"</button>
      </footer>
    </form>
  </dialog.Dialog>
}
