# Fruit Left to Promise

A kiwifruit season plan that tells each market manager how many trays they can still ship without starving a colleague's later sailing.

The supply planner enters each week's packing. Managers plan arrivals, and each is counted back through its market's sailing time to a loading week. A chart splits every week's stock into the trays that are free and those that later sailings need. If the estimate falls, nothing is trimmed: the app names the first short week and the shipments affected, and mails their managers. NOTES.md has the rules, and any question that's open.

Once a week has ended, its fruit is at sea, so only the trays that it's missing can come off its shipments. Those are the trays by which its stock is below both zero and every earlier week's. Once its week has ended, a ship that never left can't be cancelled unless that week is missing all of its trays, and a cut can't be put back.

The app can't tell whether a past week's estimate is true. If one is typed too low, and trays are cut to match, they stay cut when it's corrected. They may then be shown as free, and be booked again, even though they sailed. So a manager is warned before taking trays off a week that has ended, and the planner while raising one, but neither is refused.

If a market's sailing time changes, its shipments are marked with the day on which they'd now arrive. Once a shipment's week has ended, its mark goes by the time that its market had as that week ended. Earlier releases didn't keep the day of a change, so the time that a market has when you upgrade counts as the one that it always had. An old shipment that was planned with another time is then marked, even if it had landed before the change. Once this release has saved a market, going back to an earlier one takes a backup.

From the shortfall alert, the planner can share a shortfall out. They preview cuts in proportion to each shipment's size, sparing any markets that they choose, and propose them. Each market's managers are mailed their cuts, and accept or decline them on the season's stock screen. Nothing is trimmed until they accept.

An estimate that changes how short any week is ends the proposal, and its screen says so first. Any other keeps it, with its answers. A new proposal shares afresh, so a market that has already accepted is asked for more, unless the planner spares it.

Planners and admins see "(disabled)" or "(invited)" after a manager who gets no mail. Someone who's added to a market is mailed the warnings and the proposed cuts that still apply to it.

A shipment's private note says which order it is. Its market's managers see it with each proposed cut, and under each of the shipment's lines in the history, as it was when that change was saved. Nobody else sees it in either place.

## Starting it

    ADMIN_EMAIL=you@example.com ADMIN_PASSWORD=choose-a-long-one stet run --watch

Open http://127.0.0.1:8081 and sign in. Invite the planner and the managers under People, add the markets, and start a season. `stet run` prints each invitation instead of mailing it. It needs Node 22.15 or later, as the tests do.

    stet prove --thorough && stet test --thorough --scripts    # checks a change
    stet build && slow/largest_acceptance.py tmp/main          # takes a few minutes

Start reading at share/stock.stet, which has the arithmetic, and src/state.stet, which has the data and its rules. share/sharing.stet works out a proposal's cuts. src/ is the server, site/ is the page, and both use share/.

## What's proved

A week is *short* if its stock is below zero, and *open* until its Sunday is over.

For every change that the server can save (src/state.stet):
- No change to a shipment makes a week short, or a short week shorter. So two managers can't take the same trays. Nor can a shipment be brought forward to get its fruit ahead of the others in a short week.
- A change to an estimate or a sailing time changes no shipment. No change alters the sailing time that a market is recorded as having had when today, or any earlier day, began.
- A week's load is the sum of its shipments, and each shipment loads in the week that holds its arrival less its sailing time. When it's planned or given new dates, that's its market's sailing time.
- Nobody puts a shipment in a week that has ended, or changes one that has sailed. Once a week has ended, its shipments have sailed unless it's short. So lowering a past week's estimate can reopen them. Finding today's date in New Zealand is only tested.
- No change takes more off a week that has ended than that week is missing, so two managers can't both give up the same missing trays.
- Only a market's managers change its shipments or their notes, and a note belongs to its shipment's market. Only a planner or an admin changes a season or a market.
- Only a planner or an admin makes a proposal, or ends one while a week is short. Its cuts never change. Only a market's managers answer for it, and an answer is never changed. A proposal outlives a change of estimate exactly when no week's shortage changes, and ends with the change that leaves no week short.
- A change to a season, a market, a shipment or a proposal adds to the history under its author's name, and no line is ever changed, nor its note. Only a market's managers can put its notes there. A line's wording is only tested.

A server that refused everything would keep those, so it's also proved what it accepts, from a screen that's up to date (src/shipments.stet, src/entitlements.stet and src/estimates.stet):
- A manager's new shipment is saved exactly when it loads in an open week of the season, and asks for no more than the plan shows as free.
- Until a shipment's week has ended, its manager can cut it, cancel it, or put it off to any later week of its season, however short the season is. They can add to it or bring it forward to an open week exactly when that starves nobody.
- Once its week has ended, they can cut it by up to what the plan shows that week to be missing, and no more. They can cancel it, or put it off to an open week, exactly when the week is missing all of its trays.
- What's saved is what was asked for, and no other shipment or note changes. Once a shipment has sailed, even a change to its note is refused.
- An estimate is saved as it was typed, however low it is. If it changes no week's shortage, the proposal keeps its cuts and its answers. Renaming or lengthening a season leaves it alone (src/seasons.stet).

For the figures that people decide by (src/plans.stet and share/):
- A plan has its own season's stock, and lists each of that season's shipments once, with the trays, the loading week and the arrival that were saved. Its note and its market's name are only tested.
- A shipment's arrival goes by today's sailing time until its week has ended, and then by the time that's recorded for the start of the next Monday. So from then on, no sailing time or estimate changes it. That the record has the right time for each day is only tested.
- A week's stock is all that's packed by then, less all that's loaded. Its free trays are the lowest stock from then on, or none if that's negative.
- A shortfall names the first short week, how short that is and the worst week is, and just the shipments of the short weeks.
- While a week is short, the first short week is missing trays, and no week is missing more than it loads. Giving them up leaves no stock in that week, and doesn't change what any other week is missing. So a past shortfall can be ended in any order, and each week gives up the same number. A market that has no manager has to be given one first.
- The cut that's worked out for a short open week is its shortage, less all that the ended weeks are missing, or none if that leaves nothing.
- A shipment is Short if its week is. Otherwise it's Sailed, Loading or Covered, as its week is past, under way or to come.
- A preview has the stock that its estimate or booking would leave. A booking that's said to fit starves nobody, and one that's said to be too large would. The week that's offered instead is the first open one with room, and none is offered to a shipment that can't leave its own.

For sharing out a shortfall (src/proposals.stet, src/standings.stet, src/answers.stet and share/settling.stet):
- A proposal that's saved has exactly the cuts that were previewed, and none is from a spared market. Proposing, withdrawing and declining change no shipment.
- Its cuts leave no week short, and total exactly the worst shortage. While nothing else changes and no week ends, whichever market goes first can accept, and the others' cuts then do the same for what's left. So they can all accept, in any order.
- A market's manager can decline exactly when it's asked in the season's current proposal and hasn't answered. They can accept exactly when it also isn't Out of date (rule 17 in NOTES.md).
- Accepting makes exactly the cuts that the proposal lists for that market, and changes no other shipment. Each keeps its dates and its note, or is cancelled if its cut is all of it.
- Accepting lowers the worst shortage by every tray that it takes. It cuts nothing that has sailed, and takes no more off a week that has ended than that week is missing.

These parts of a proposal are only tested:
- That the shares are in proportion, by the steps in NOTES.md, down to which shipments get the leftover trays.
- That a planner's proposal isn't refused without cause, and which week is named as one that can't be covered.
- That every asked market is listed, with the right status, and each cut with the right note.
- What it says would happen if every Waiting market accepted: whether they all can, and how short the season would still be.

For the notes in the history (src/shipments.stet, src/cutting.stet and src/history.stet):
- Planning or changing a shipment adds one line, with the note as that save left it. Cancelling adds one with the note that the shipment had. Changing only a note adds none.
- Each accepted cut adds a line with the note that its shipment had then.
- A market's present managers are sent each of its lines with the note that was saved in it, whatever has happened to the shipment. Anyone else is sent the line with a blank note.

That the other lines have no note, and which lines are on a page, are only tested.

For private notes (src/privacy.stet):
- The server has one way to read a note, which gives a blank for anyone who doesn't manage its market.
- Someone outside a market is sent the same plan, proposal, seasons, markets, managers and history, whatever its shipments' notes say. They get the same reply if they try to change or cancel a shipment.
- The notes on the history's lines change none of those replies either. For the history itself, just the blank note is proved.

That no other reply gives a note away, and that a note isn't copied into a line's wording, a mail or the log, is only tested. Nothing checks how long a reply takes, or what its compressed size tells someone who watches the network.

The proofs trust Stet's store, and its word for who is calling. They stop at what a function returns, so they don't cover the page that calls it and draws the answer. They say nothing of a call that panics, runs out of memory or time, or meets a full disk, which saves nothing.

## What's checked as it runs

The first list above is also checked at each change. A new release tests the rows that it starts with against `State.invariants`, and doesn't start if one is wrong. The limits on numbers, dates and lengths, and that no two seasons or markets share a name, are checked on every call.

## What's only tested

Everything that the page shows, including its warnings and offers, the market and the dates that it sends, the mail, signing in, and who may read the plan or see that a manager is disabled. The tests open the real page for several people, and read back its figures and its chart. They compare the server with a plain model over generated weeks of work, sailing times, proposals, answers and the history's notes, and with two managers and the planner acting at once. They compare the cuts with a slow version of their steps, and have an acceptance race another, a cut by hand and a withdrawal. They try the routes as a visitor, another manager and someone who has left, and search for a request that panics. They press each of the offers that the form makes for a past week, and read the alert's advice in every week of a season. They take the offered cut in generated seasons, and look for the warning at each way of taking trays off a week. They check every mail that generated changes of managers bring. They also cover screens that are out of date, lost replies, crashes, and generated mail outages, after which each short season brings one warning. A proposal's mail is tried through outages and a crash too. A mail can still come twice if the server stops, or the line drops, just as the relay takes it.

## Stet's parts

The page uses Stet's look, data tables, dialogs, menus, toasts, tooltips and MultiSelect. Stet has no chart, so that's drawn here. A proposal's tables fold with the browser's own `<details>`. Two parts were left:
- widgets/tabs, since a season's screens have their own addresses, and so need links.
- The data table's grid. The estimate is a form of ordinary fields in a data table, so that Stet's forms can mark the weeks that another planner has changed meanwhile. Pasting uses the grid's clipboard reader.

## Putting it online
Stet's pages are experimental, and `stet doc KNOWN.pages` lists their known bugs.

For a hosting service, run `stet release --verify --target x86_64-linux-gnu` and then `stet deploy docker`, which adds a Dockerfile and out/backup. Ship everything in out/, and give it these settings. `stet doc DEPLOY BACKUPS` has the rest.
- HOST=0.0.0.0 serves other machines, and PORT is 8080 by default. HOSTS lists the names that people call it by, separated by commas, such as notes.example.com or a router's nas.lan or nas.fritz.box. The server refuses any other, apart from an address or a local name such as localhost.
- STET_BEHIND_PROXY=https says that a proxy in front of it handles TLS. With no proxy, as on a local network, set it to `none`. Passwords and cookies then travel unencrypted.
- DATA is the folder that it saves in, which has to be on a disk that lasts. After the first start, set DATA_THERE=1, so that it won't start empty if that disk is missing. Back it up with `out/backup --from FOLDER --to NEW_FOLDER`, and never with cp.
- ADMIN_EMAIL and ADMIN_PASSWORD add an admin. Use an address that's yours, since its mail can reset the password. If no admin can sign in, a new address adds another. Admins give out roles, and can demote or disable each other.
- SMTP is the mail relay's HOST:PORT, and SMTP_LOGIN is user:password@HOST if it needs a login. MAIL_FROM is the sender's address, and SITE_URL is where a mail's links lead. Nobody can be invited without these, unless SMTP=log, which prints each mail.
