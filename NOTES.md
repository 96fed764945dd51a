# Notes

## Open questions
There are none.

## Rules that always hold

### Fruit
1. A week's projected stock is all that's packed up to the end of that week, less all that's loaded by then.
2. The trays free in a week are the lowest projected stock from that week onward, or none if that's negative.
3. Two managers can't both take the same free trays. Planning, changing or cancelling a shipment never makes a week short, and never makes a short week shorter. Nor can a shipment be brought forward out of a week that it leaves short, since it would then be served ahead of the others there.
4. A manager can always take the trays that are free. In a week that hasn't ended, they can also cut, delay or cancel any shipment of theirs, however short the season is. A delay is a later sailing, in a week of the same season that hasn't ended.
5. A lower estimate never trims, moves or removes anyone's shipment. It's saved even if it leaves the season short, and the app then names the first short week and the shipments affected. Those are all the shipments that load in a short week, so earlier sailings get their fruit first.
6. A shipment loads in the week of its season that holds its arrival day less its sailing time. That's the time that its market had when the shipment was planned, or last given new dates.
   - A new sailing time moves no shipment, since that could take a colleague's fruit. Any new dates use it, so a slightly later arrival may have to load earlier, and be refused.
   - A shipment is marked with another arrival while its market's time differs from its own. Once its loading week has ended, that goes by the time that the market had as the week ended, so no later sailing time or estimate changes the arrival that it shows. New dates inside that week don't change the time that its mark goes by.
7. A week has ended once its Sunday is over in New Zealand, and until then even its past days are open. Its shipments have then sailed, unless it's short. Nobody plans a loading in a week that has ended, or changes a shipment that has sailed, even its note. If such a week is short, its fruit wasn't all there, so its shipments can still be cut, delayed or cancelled, within these limits.
   - A week that has ended is **missing** the trays by which its stock is below both zero and every earlier week's stock. Stocks of -10, -30 and -25 are missing 10, 20 and none.
   - No change takes more off such a week than it's missing when the change is saved, even when two managers act at once. A cut gives up the difference. Cancelling a shipment, or moving it to another week, gives up all of it.
   - The managers can always end a past week's shortfall by cutting or cancelling, in any order, and each week gives up the same number of trays whoever goes first.
   - So the cut that's offered for a short week that hasn't ended is its shortage, less all that the ended weeks are missing. None is offered if that leaves nothing. The form says how much must come off ended weeks, and a larger cut can still be typed.
8. Every change to a season, a market or a shipment, and every proposal, withdrawal and answer, is written in the history under the name of whoever made it, and the history is never changed.
   - A line that plans, changes or cancels one shipment, including an accepted cut, has its note as that change left it. A cancellation has the note that the shipment had. Nothing that happens to the shipment afterwards alters that. Changing only a note adds no line.

### People
| | Sees | Does |
|-|-|-|
| A visitor | Only the sign-in form | Nothing. People join by invitation |
| A market manager | Every season, market, shipment and proposal, the history, and their own markets' private notes | Plans, changes and cancels their own markets' shipments, and accepts or declines their cuts |
| A supply planner | The same, and people's email addresses | Also keeps the seasons, the packing estimates and the markets, says who manages each market, proposes and withdraws cuts, and invites or disables managers |
| An admin | The same as a planner | Also gives out roles |

9. Only a market's managers can plan, change or cancel its shipments, whatever anyone's role is. A planner can make themselves one of them, which everyone sees in the history.
10. Only a market's managers can read or write the private notes on its shipments. That goes for the history and a proposal too, and means whoever manages it now, so nobody can read a deleted market's.
11. Only a planner or an admin can change a season, its estimate or a market.

### Sharing out a shortfall
12. The planner may spare any markets, and only the others' shipments are counted and cut.
    - Each week that has ended shares its missing trays among its own shipments.
    - Then, from the first week that hasn't ended, each week that's still short has a ratio: its shortage over the trays loaded from the start through that week. The shipments through the week with the highest, the latest if tied, share its shortage. That's repeated from the next week until none is short.
    - Shares are in proportion to size, rounded down. Leftover trays come one each from the group's first shipments, in the plan's order of sailing. Cutting every tray cancels a shipment. One whose share comes to no trays isn't listed, and a market with only such shipments isn't asked.
    - If sparing leaves too little to cut, nothing can be proposed, and the app names the first week that can't be covered.
13. Only a planner or an admin proposes or withdraws. Proposing saves exactly the cuts that they previewed, or is refused. It changes no shipment, and frees no trays.
14. A season has one proposal at most. It ends when it's withdrawn or replaced, when an estimate changes any week's shortage, or once no week is short, and accepted cuts then stay. It outlives anything else with its answers, such as a renamed or longer season, or every market having answered.
15. Only a market's managers answer for it, and it answers once. A proposal cuts a shipment only when one of them accepts, and then by exactly what they were shown, all or none. Dates and notes are kept. Declining changes no shipment.
16. If every market accepts, in any order, and nothing else changes, no week is left short, and the cuts total exactly the worst shortage.
17. Accepting never takes a tray that the season doesn't need, or one that's at sea. So an unanswered market is **Out of date**, and can only decline, while any of these is so. Otherwise it's **Waiting**.
    - A shipment that it's asked to cut has gone, or has another size or loading week.
    - Its cuts would take more off a week that has ended than that week is missing.
    - Its cuts would lower the season's worst shortage by fewer trays than they take.

## Other rules

### Seasons, markets and estimates
- A season has 1 to 60 weeks, which run from Monday to Sunday and are numbered from its first. Its first Monday never changes, and it can be made longer but not shorter.
- Seasons don't share fruit, and may overlap. No two seasons have the same name, and nor do two markets.
- A season or a market can only be deleted while it has no shipments. A market that's deleted after it was asked stays in the proposal, as "A deleted market".
- A sailing takes 1 to 90 days. A week's packing, or a shipment, is at most 100,000,000 trays.
- The planner may revise any week, including one that has ended. Changing weeks by a percentage rounds each down. An estimate is kept on the planner's device until they save it or undo it.
- A manager who is disabled stays listed on their markets until a planner takes them off. Withdrawing an invitation takes that person off at once.

### Weeks that have ended
- The form of a shipment whose week has ended gives the most that can come off, and offers that cut. It offers no cancellation, week or size that would be refused, and only offers to count back again if that would be saved and would clear the shipment's mark. If the week is missing nothing, it names the season's first short week as the one to put right.
- If a week ends while a manager is being asked to confirm a cancellation or a proposal's cuts, and those take trays off it, the question is taken back. Pressing again brings the warning that the trays can't be put back.
- The shortfall alert lists the short weeks that have shipments, and gives what each is missing once it has ended. When every affected shipment's week has ended, it only says to cut these shipments by what's missing.
- The planner is warned about raising a week that has ended whether or not anything was cut from it.
- The free trays of a week that has ended are shown in grey, as ended, in every chart and in the week table.

### Proposals
- In each new proposal, a market's table starts folded, unless the reader can still answer for it. It then stays as they leave it. Its total, its status and any reason are always in sight.
- A proposal shows each shipment's present note with its cut, and none once the shipment has gone. The planner's preview has no notes.
- When the Waiting markets can't all accept, the proposal says so, and that the planner should propose again. It doesn't then say how short the season would be if they did.
- A reason for declining is optional, has up to 200 characters, and is shown to everyone, in the history too.
- While an unsaved estimate would end the proposal, its screen says so, and names each market that has accepted, with its trays. Its line in the history then says that it ended the proposal. Nobody is mailed about that.
- A proposal can have about 180,000 cuts, since the request that makes it can use 256 MiB of memory. With the longest names, and notes that the planner is sent, that's under 60,000.
- Other saves wait while a proposal is accepted, which can take over 10 seconds for the largest with the longest notes. Once one of them has waited 10 seconds, even the one that follows a mail, the acceptance is refused with a 503 and cuts nothing. Trying again works if no save waits that long.

### Mail
- When an estimate makes any week short or shorter, each manager who has an affected shipment is mailed a **warning** that lists theirs. However many falls there are while it waits, they get one for that season. A fall after that, even while the mail is on its way, brings a new one.
- Each manager of an asked market is mailed one **request** for a proposal. It lists the cuts of their markets that are Waiting.
- Either mail covers all of its reader's markets, has no notes, and gives the figures as they are when it's sent. One that can't be sent is tried again for as long as it has something to list, and a request isn't sent once its proposal has ended.
- Someone who's added to a market is mailed the warning of each season in which it has an affected shipment, and the request of each proposal in which it's Waiting. One that was still held up isn't sent twice.
- Neither mail goes to someone who is disabled, or who hasn't accepted their invitation. Accepting it, or being enabled again, brings no mail.
- Planners and admins see "(disabled)" or "(invited)" after such a manager's name, and just the first if both are so. Managers see neither, and nor does the history have them.

### The history
- A line's note is shown under it in full, as plain text. A blank one shows nothing, and nor does a line from before notes were kept there.
- An estimate's line gives the crop's old and new totals, and not each week's.

### Settled by the owner
- Fruit doesn't spoil, or come in varieties. A tray keeps until its season ends. To plan Gold and Green apart, give each a season of its own.
- The history is no audit. It gives names, which two people may share, and a planner chooses the name of anyone they invite.
- There's no limit on an invited manager's bookings. One account can take every free tray, or add so many shipments that the plan is too large for anyone to open. Each adds up to 1 KB to it.
