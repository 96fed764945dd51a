// The planner's dialogs for a market.
import calls
import editing { Draft }
import text_search
import widgets/combobox { MultiSelect, Option }
import widgets/dialog
import ../../src/markets { ListedMarket, MarketDetails }
import ../../src/people { Person }
import ./layout { Field }

pub view NewMarketDialog(on.close) {
  var draft = Draft<MarketDetails>.blank()

  <dialog.Dialog aria-label="Add a market" on.close={on.close()}>
    // Stet asks a form with a draft which record it's for. There's none yet, so any constant does.
    <form
      edits={edit @draft}
      key="new market"
      on.submit={
        _ = await Server.markets.add(form)
        form.reset()
        on.close()
      }
    >
      <h2>"Add a market"</h2>
      <MarketFields market={edit @draft}/>
      <footer>
        <button type="button" on.click={on.close()}>"Close"</button>
        <button class="primary">"Add market"</button>
      </footer>
    </form>
  </dialog.Dialog>
}

pub view EditMarketDialog(market: ListedMarket, on.close) {
  live decision = calls.deciding_on(market.details)
  var draft = Draft.of(market.details)

  fn delete() {
    if await dialog.confirm(
      "Delete {market.details.name}?",
      accept: "Delete",
      is_destructive: true,
    ) {
      await Server.markets.delete(market.id, @decision.seen)
    }
  }

  <dialog.Dialog aria-label="Edit a market" on.close={on.close()}>
    <form
      edits={edit @draft}
      key={market.id}
      on.submit={
        await Server.markets.update(market.id, form)
        on.close()
      }
    >
      <h2>{market.details.name}</h2>
      <MarketFields market={edit @draft}/>
      <p class="muted">
        "If the sailing time changes, shipments that are already planned keep their loading weeks."
      </p>
      <footer>
        <button type="button" class="ghost danger aside" on.click={await delete()}>
          "Delete market"
        </button>
        <button type="button" on.click={on.close()}>"Close"</button>
        <button class="primary">"Save"</button>
      </footer>
    </form>
  </dialog.Dialog>
}

view MarketFields(edit market: Draft<MarketDetails>) {
  live everyone = Server.people.list()

  <div class="pair">
    <Field label="Name" value={edit @market.name} placeholder="Japan" required autocomplete="off"/>
    <Field
      label="Sailing time in days"
      value={edit @market.sailing_days}
      inputmode="numeric"
      required
    />
  </div>
  if @everyone is some(everyone) {
    <ManagerPicker everyone={everyone} ids={edit @market.manager_ids}/>
  }
}

// Two people may have the same name.
fn describe(person: Person) -> Text { "{person.name} ({person.email})" }

view ManagerPicker(everyone: List<Person>, edit ids: Draft<List<Text>>) {
  var search = ""
  live names = Map.of(everyone, person => (person.id, describe(person)))
  live matches =
    everyone.filter(it => not it.is_disabled and text_search.contains(describe(it), @search))

  <div class="stack tight">
    <label for="managers">"Managers"</label>
    <MultiSelect
      id="managers"
      chosen={(@ids.value() else []).map(id => Option {
        value: id,
        label: @names.get(id) else "Removed",
      })}
      options={@matches.map(person => Option { value: person.id, label: describe(person) })}
      no_options="Nobody else has that name. Invite them on the People screen."
      on.search={@search = value}
      on.change={@ids.set(value.map(option => option.value))}
    />
  </div>
}
