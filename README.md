# Fruit Left to Promise

A kiwifruit season plan that tells each market manager how many trays they can still ship without starving a colleague's later sailing.

The supply planner enters each week's packing. Managers plan arrivals, and each is counted back through its market's sailing time to a loading week. A chart splits every week's stock into the trays that are free and those that later sailings need. If the estimate falls, nothing is trimmed: the app names the first short week and the shipments affected, and mails their managers. NOTES.md has the rules, and the questions that are open.

## Starting it

    ADMIN_EMAIL=you@example.com ADMIN_PASSWORD=choose-a-long-one stet run --watch

Open http://127.0.0.1:8081 and sign in. Invite the planner and the managers under People, add the markets, and start a season. `stet run` prints each invitation instead of mailing it. It needs Node 22.15 or later, as the tests do.

    stet prove --thorough && stet test --thorough --scripts    # checks a change

Start reading at share/stock.stet, which has the arithmetic, and src/state.stet, which has the data and its rules. src/ is the server, site/ is the page, and both use share/.

## What's proved

For every change that the server can save:
- No change to a shipment makes a week short, or a short week shorter. So two managers can't take the same trays.
- A change to an estimate changes no shipment.
- A week's load is the sum of its shipments, and each shipment loads in the week that holds its arrival less its sailing time. That this is its market's sailing time when it's planned is only tested.
- Only a market's managers change its shipments or their notes. Only a planner or an admin changes a season or a market.
- A change to a season, a market or a shipment adds to the history under its author's name, and no line of that is ever changed. What the line says is only tested.
- Nobody puts a shipment in a week that has ended, or changes one that has sailed. Working out which weeks have ended, and which shipments have sailed, is only tested.

For the functions that work things out:
- A week's stock is all that's packed by then, less all that's loaded. Its free trays are the lowest stock from then on, or none if that's negative.
- A booking in an open week of the season is found to fit exactly when it starves nobody, and there's always room to cut or delay one. That a booking which fits is then saved is only tested.
- A shortfall names the first short week and just the shipments of the short weeks. Fetching the season's shipments for it is only tested.
- The one function that can read a private note gives a blank to anyone outside the note's market.

The proofs trust Stet's store, and say nothing of a call that panics, which saves nothing.

## What's only tested

Everything that the page shows, the mail, signing in, and who may read the plan. The tests open the real page for several people, read back its figures and its chart, and compare the server with a plain model. They also cover races, screens that are out of date, lost replies and crashes.

## Stet's parts

The page uses Stet's look, data tables, dialogs, menus, toasts, tooltips and MultiSelect. Stet has no chart, so that's drawn here. Two parts were left:
- widgets/tabs, since a season's screens have their own addresses, and so need links.
- The data table's grid. The estimate is a form of ordinary fields in a data table, so that Stet's forms can mark the weeks that another planner has changed meanwhile. Pasting uses the grid's clipboard reader.

## Putting it online
Stet's pages are experimental, and `stet doc KNOWN.pages` lists their known bugs.

For a hosting service, run `stet release --verify --target x86_64-linux-gnu` and then `stet deploy docker`, which adds a Dockerfile and out/backup. Ship everything in out/, and give it these settings. `stet doc DEPLOY BACKUPS` has the rest.
- HOST=0.0.0.0 serves other machines, and PORT is 8080 by default. HOSTS lists the names that people call it by, separated by commas, such as notes.example.com or a router's nas.lan or nas.fritz.box. The server refuses any other, apart from an address or a local name such as localhost.
- STET_BEHIND_PROXY=https says that a proxy in front of it handles TLS. With no proxy, as on a local network, set it to `none`. Passwords and cookies then travel unencrypted.
- DATA is the folder that it saves in, which has to be on a disk that lasts. After the first start, set DATA_THERE=1, so that it won't start empty if that disk is missing. Back it up with `out/backup --from FOLDER --to NEW_FOLDER`, and never with cp.
- ADMIN_EMAIL and ADMIN_PASSWORD add an admin. Use an address that's yours, since its mail can reset the password. If no admin can sign in, a new address adds another. Admins give out roles, and can demote or disable each other.
- SMTP is the mail relay's HOST:PORT, and SMTP_LOGIN is user:password@HOST if it needs a login. MAIL_FROM is the sender's address, and SITE_URL is where a mail's links lead. Nobody can be invited without these, unless SMTP=log, which prints each mail.
