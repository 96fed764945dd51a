# Fruit Left to Promise

This is a web app for a kiwifruit marketing board. It tells each market's manager how many trays they can still ship without starving a colleague's later sailing.

A supply planner enters how many trays will be packed each week. Managers plan arrivals in their own overseas markets, and the app counts each one back through its sailing time to a loading week. It charts the stock across the season, and shows how many trays are truly free in each week. Everyone sees every shipment, but only its market's managers see its private note, which may name a buyer or a price.

If the estimate falls, nothing is trimmed. The app names the first week that's short and the shipments affected, and mails their managers. They can cut their own shipments, or the planner can propose cuts in proportion, which each market accepts or declines.

## Trying it

You need Stet, and Node 22.15 or later. Start the app from this folder:

    ADMIN_EMAIL=you@example.com ADMIN_PASSWORD=choose-a-long-one stet run --watch

Open http://127.0.0.1:8081, and sign in with that address and password. In this example you're both the planner and the manager. Its season is in 2100, so that none of its weeks has ended, whenever you try it.

1. **Add two markets.** Under Markets, press New market. Name it Japan, give it a sailing time of 14 days, choose Admin as its manager, and press Add market. Add Spain in the same way, with 31 days.
2. **Start a season.** Under Seasons, press New season. Name it Gold, make its first Monday 1 March 2100, give it 5 weeks, and press Add season. Enter 1000, 2000, 500, 0 and 1500 as the trays packed, and press Save estimate.
3. **Plan two arrivals.** Under Stock, press Plan an arrival. Choose Japan, with an arrival on 17 March 2100 and 400 trays. The form says "Loads in week 1, sailing on 3 Mar for 14 days." Press Promise trays. Then plan 2800 trays to arrive in Spain on 22 April 2100, which load in week 4.
4. **Read the free trays** in the table under the chart. Week 2 has 2,600 trays in stock, but only 300 are free, since Spain needs the rest in week 4.

   | Week | Packed | Loaded | Stock | Free |
   |-:|-:|-:|-:|-:|
   | 1 | 1,000 | 400 | 600 | 300 |
   | 2 | 2,000 | 0 | 2,600 | 300 |
   | 3 | 500 | 0 | 3,100 | 300 |
   | 4 | 0 | 2,800 | 300 | 300 |
   | 5 | 1,500 | 0 | 1,800 | 1,800 |

5. **Lower the estimate.** Under Packing estimate, change week 2 to 1500, and press Save estimate. Stock now says "The fruit first runs short in week 4 (22 Mar), by 200 trays." It lists Spain's shipment, which still has its 2,800 trays. No trays are free until week 5, which has 1,300. The warning that would be mailed to you is printed in your terminal.
6. **Share out the shortfall.** Press that button, and then Propose these cuts. Japan is asked for 25 trays, and Spain for 175. For each, press Accept and then Make the cuts. No week is short any more, and week 5 has 1,500 trays free.

For real use, invite the planner and the managers under People. `stet run` prints each invitation instead of mailing it.

## What's proved, and what's only tested

A proof covers every input, and a test covers only those that it tries. Below, a week is *short* if its stock is under zero, and it has *ended* once its Sunday is over in New Zealand. It's *missing* the trays by which its stock is below both zero and every earlier week's.

### Proved
These are the main results. The claims in the code have their details.
- **The figures are right.** A week's stock is all that's packed by then, less all that's loaded. Its free trays are the lowest stock from then on, or none if that's negative. A shortfall has the first short week, how short that is, and just the shipments of the short weeks.
- **Two managers can't take the same trays.** No change to a shipment makes a week short, or a short week shorter.
- **A manager isn't refused without cause.** From a screen that's up to date, a new shipment is saved exactly when it loads in a week of the season that hasn't ended, and asks for no more than is free. Until its week ends, they can always cut it, cancel it or put it off within the season.
- **A new estimate or sailing time changes no shipment.** An estimate from a screen that's up to date is saved as it was typed, however low it is.
- **Fruit that's at sea stays promised.** Nobody puts a shipment in a week that has ended. Its shipments can only be changed while it's short, and no more comes off it than it's missing. No later sailing time or estimate changes the arrival that its shipments show.
- **A proposal asks for just enough.** Its cuts are the ones that were previewed, leave no week short, and total exactly the worst shortage. While nothing else changes and no week ends, the markets can all accept, in any order. It outlives a new estimate exactly when no week's shortage changes.
- **A proposal trims nothing until it's accepted.** Accepting makes exactly that market's cuts, and takes no tray that the season doesn't need.
- **People only change what's theirs.** Only a market's managers change its shipments or answer for it. Only a planner or an admin changes a season or a market, or makes a proposal.
- **The history is kept.** Each change to a season, a market, a shipment or a proposal adds to it under its author's name, and no line is ever changed.
- **Private notes stay private.** Someone outside a market is sent the same plan, proposal, seasons, markets and managers whatever its notes say, and gets its lines of the history with blank notes.

The proofs trust Stet's store, and its word for who is calling. They stop at what the server's functions return, so they don't cover the page. They say nothing of a call that panics, runs out of memory or time, or meets a full disk, which saves nothing.

### Checked as it runs
The rules in src/state.stet are proved, and are also checked at every save. A new release checks the rows that it starts with, and doesn't start if one is wrong. The limits on numbers, dates and lengths, and that no two seasons or markets share a name, are checked on every call.

### Only tested
- Everything that the page shows or sends is only tested, including its chart, its warnings and the cuts that it offers.
- So are the mail, signing in, and who may read the plan or see that a manager is disabled.
- So are finding today's date in New Zealand, and recording the right sailing time for each day.
- For a proposal, it's only tested that the shares are in proportion (rule 12 in NOTES.md), that the planner isn't refused without cause, that each market is listed with the right status, and what it says would happen if they all accepted.
- The history's wording and paging are only tested, and so are the market's name and the note that a shipment is shown with.
- It's only tested that no other reply gives a note away, and that none is copied into a line's wording, a mail or the log.

The tests open the real page for several people, and read back its figures. They compare the server with a plain model over generated weeks of work, and have people act at once. They also try crashes, lost replies and mail outages. Nothing checks how long a reply takes, or what its compressed size tells someone who watches the network.

## Changing it

The server is in src/, the page is in site/, and what both use is in share/. Start reading at share/stock.stet, which has the arithmetic, and src/state.stet, which has the data and its rules. NOTES.md gives the rules in words, and AGENTS.md says how to work here.

    stet prove --thorough && stet test --thorough --scripts    # checks a change
    stet build && slow/largest_acceptance.py tmp/main          # takes a few minutes

The page uses Stet's look, data tables, dialogs, menus, toasts, tooltips and MultiSelect. Stet has no chart, so that's drawn here. A proposal's tables fold with the browser's own `<details>`. Two parts were left:
- widgets/tabs, since a season's screens have their own addresses, and so need links.
- The data table's grid. The estimate is a form of ordinary fields in a data table, so that Stet's forms can mark the weeks that another planner has changed meanwhile. Pasting uses the grid's clipboard reader.

## Limits

- **A cut to a week that has ended can't be put back.** A ship that never left can then only be cancelled if its week is missing all of its trays.
- **The app can't tell whether a past week's estimate is true.** If one is typed too low, and trays are cut to match, they stay cut when it's corrected. They may then be shown as free, and be booked again, even though they sailed. So a manager is warned before taking trays off a week that has ended, and the planner while raising one, but neither is refused.
- **A new proposal shares afresh.** A market that has already accepted is asked for more, unless the planner spares it.
- **A mail can come twice,** if the server stops, or the line drops, just as the relay takes it.

NOTES.md has the limits on sizes, such as those of a season and a proposal.

## Putting it online
Stet's pages are experimental, and `stet doc KNOWN.pages` lists their known bugs.

For a hosting service, run `stet release --verify --target x86_64-linux-gnu` and then `stet deploy docker`, which adds a Dockerfile and out/backup. Ship everything in out/, and give it these settings. `stet doc DEPLOY BACKUPS` has the rest.
- HOST=0.0.0.0 serves other machines, and PORT is 8080 by default. HOSTS lists the names that people call it by, separated by commas, such as notes.example.com or a router's nas.lan or nas.fritz.box. The server refuses any other, apart from an address or a local name such as localhost.
- STET_BEHIND_PROXY=https says that a proxy in front of it handles TLS. With no proxy, as on a local network, set it to `none`. Passwords and cookies then travel unencrypted.
- DATA is the folder that it saves in, which has to be on a disk that lasts. After the first start, set DATA_THERE=1, so that it won't start empty if that disk is missing. Back it up with `out/backup --from FOLDER --to NEW_FOLDER`, and never with cp.
- ADMIN_EMAIL and ADMIN_PASSWORD add an admin. Use an address that's yours, since its mail can reset the password. If no admin can sign in, a new address adds another. Admins give out roles, and can demote or disable each other.
- SMTP is the mail relay's HOST:PORT, and SMTP_LOGIN is user:password@HOST if it needs a login. MAIL_FROM is the sender's address, and SITE_URL is where a mail's links lead. Nobody can be invited without these, unless SMTP=log, which prints each mail.

### Upgrading
Take a backup first. Early releases didn't keep the day on which a market's sailing time changed. If you upgrade from one of those, the time that a market has then counts as the one that it always had. An old shipment that was planned with another time is then marked with another arrival, even if it had landed before the change. Once a market has been saved again, going back to such a release takes that backup.
