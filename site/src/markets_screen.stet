// The markets, which everyone can read and a planner can change.
import fields
import icons { Icon }
import extra/data_table { column }
import ../../src/account
import ../../src/markets { ListedMarket }
import ./layout { Shell }
import ./market_forms { EditMarketDialog, NewMarketDialog }

data MarketRow { market: ListedMarket, managers: Text }

MarketRow is fields.Fields

view MarketsScreen() at "/markets" in Shell {
  live listed = await Server.markets.list()
  live managers = await Server.markets.managers()
  live is_planner = await Server.account.is_planner()
  live columns = [
    column("market.details.name", "Market"),
    column("managers", "Managed by", cell_class: "wrap"),
    column("market.details.sailing_days", "Days at sea"),
    data_table.actions_column("Changes", width: 88),
  ]
  live rows =
    @listed.map(market => MarketRow { market, managers: @managers.get(market.id) else "" })
  live table = data_table.table(@rows, row => row.market.id, @columns, is_paged: false)
  var is_adding = false
  var editing_id: Text? = none

  <title>"Markets"</title>
  <header>
    <hgroup>
      <h1>"Markets"</h1>
      <p>
        "An arrival is counted back through its market's sailing time to find its loading week."
      </p>
    </hgroup>
    if @is_planner {
      <button class="primary" on.click={@is_adding = true}>
        <Icon name={icons.plus}/>"New market"
      </button>
    }
  </header>
  <data_table.Table
    table={@table}
    label="All markets"
    empty="The supply planner hasn't added a market yet."
  >
    view cell(row, field) {
      market = row.market
      match field {
        "market.details.name" => {
          <strong>"{market.details.name} "</strong>
          if market.is_mine { <span class="badge primary">"Yours"</span> }
        }
        "managers" if row.managers.is_empty() => <span class="badge warning">"Nobody yet"</span>
        "actions" => if @is_planner {
          <button
            class="small"
            aria-label="Edit {market.details.name}"
            on.click={@editing_id = market.id}
          >
            "Edit"
          </button>
        }
        else => "{@table.cell_text(row, field)}"
      }
    }
  </data_table.Table>
  if @is_adding { <NewMarketDialog on.close={@is_adding = false}/> }
  if @listed.first_where(market => market.id == @editing_id) is some(market) {
    <EditMarketDialog key={market.id} market={market} on.close={@editing_id = none}/>
  }
}
