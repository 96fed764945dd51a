# Reviews

## 8 January 2027, at 21a5809 (issue 20)
One bug, about arrival days. I found no wrong stock, free trays or cuts, no lost data, and no note sent outside its market.

The cases start on Monday 1 March 2027, with the season of src/board.tests. Its six weeks pack 1,000, 2,000, 500, 0, 1,500 and 0. Ann manages Japan, which is 14 days away, and Bo manages Spain.

### Bug: a shipment goes back to its old arrival day once it sails
- **Input.** Ann plans 300 trays to arrive on 17 March, so they sail on 3 March. On 1 March, before they leave, the planner changes Japan's sailing time to 28 days. The list of shipments rightly says "17 Mar, Now 31 Mar". Nobody does anything more. Open the list a week later, and download it.
- **Right answer.** It's still marked "Now 31 Mar". It left after the sailing became 28 days, and the owner has settled that such a shipment "is marked with the day on which it would now arrive, until its manager plans it again" (NOTES.md). The line there that a sailed shipment "isn't marked when its market's sailing time changes" is about a change that comes after it has sailed.
- **What it did.** The row says "17 Mar, Sailed", with no mark, and the download's "Now arrives" has gone from 2027-03-31 to blank. So while the fruit is at sea, everyone is told that it lands two weeks before it does, and Ann can no longer correct that.
- **It goes wrong the other way too.** Leave the sailing time alone until 22 March, when that shipment has landed, and then make it 28 days. The row rightly says "17 Mar, Sailed". Lower week 1's estimate to 299, and it says "17 Mar, Now 31 Mar", for a ship that arrived five days ago.

### For the owner to decide
README.md or NOTES.md allows each of these. I saw each happen, and it could hurt someone.
1. **Should a mistyped estimate for a past week be able to free fruit that's at sea?** Ann loads 1,000 in week 1. In week 2 the planner enters 100 for week 1 instead of 1,000, and 0 for the other weeks, and proposes. Ann accepts, which leaves her 100. The planner corrects week 1 to 1,000, and Bo books the 900 that are now shown as free. They're on Ann's ship, and a cut to a past week can't be put back.
2. **Should there be a way to wipe a note?** Ann saves "USD 9.40" and cancels the shipment. The planner adds themselves to Japan, and reads it on both lines of the history. This is NOTES.md's second open question.
3. **Should a form offer a cut that covers a past week's missing trays too?** Ann loads 1,000 in week 1 and Bo 500 in week 2. In week 2 the estimate becomes 900 and 450, so the worst shortage is 150. Bo's form offers "Make it 350", which is all 150. But Ann has to give up week 1's missing 100 whatever he does, so 50 was enough. He can take the other 100 back once she has, unless a colleague gets there first.

### What I tried
- **The built server.** A stranger, another market's manager and the planner, against the plan, the notes and the accounts. Ninety bookings racing for 1,000 trays. 250 random seasons, whose 124 proposals and 57 refusals to cover a week matched my own version of rule 12. Every market accepted twice at once, and each cut was made once, with its own note in the history. With 12,000 shipments that had 200-letter notes, revising, proposing and accepting each took under half a second, and a kill and restart lost nothing. I didn't rerun the 180,000 cuts of slow/.
- **The page.** A proposal replaced or withdrawn under an open Accept or Decline. A shipment cut, moved or given a new sailing time under its open form. A week ending, and a manager removed or disabled, under an open screen. An unsaved estimate through a sign-out, a lost reply, a longer season and a colleague's save. Odd numbers, dates, pastes and addresses, formulas in the download, 60 cuts and their history over several pages, 72 markets, a phone, and random clicking.
- **The proofs.** In a scratch copy I blanked the plan's notes, added a day to its new arrivals, showed answered markets as unanswered, left other markets out of a proposal, and said that the Waiting markets can always all accept. The claims of src/plans.stet, src/standings.stet and src/privacy.stet still passed. The committed code has none of those slips, and README.md now says that they aren't proved.

## 8 January 2027, at 18ac5e5 (issue 23)
No new bug. The code is the same as in the review above, so its bug and its three questions are still open.

### For the owner to decide
NOTES.md allows both of these. I saw each happen, and it could hurt someone.
1. **Should a market that has accepted be asked for a second share, after a small change to the estimate?** Take the shipments of the ticket's case 3, where Japan is asked for 120 and Spain for 80. Japan accepts. The planner then adds one tray to week 6, which leaves week 3 just as short. That ends the proposal (rule 14), but the estimate's screen doesn't warn of it, the history doesn't say so, and Bo, who was mailed his cuts, isn't told. The next preview asks Japan for 43 more and Spain for 37, and doesn't mention Japan's 120. So Japan would lose 163 for answering first, unless the planner remembers to spare it.
2. **Should the planner be told when nobody has heard of a market's shortfall?** Ann, Japan's only manager, is disabled. The planner lowers the estimate and proposes. The alert, the preview, the proposal and the list of markets all still name Ann, with no sign that she's disabled, and Japan is Waiting, though no mail has gone. The planner then gives Japan to Cy, who gets neither the warning nor the request.

### What I tried
- **Chromium, with the built server.** Four time zones and languages, typed dates, years from 1 to 20277, pastes from the clipboard, repeated percentages, double clicks, Escape, Back and reload. Searching and filtering the shipments while they changed. Nine tabs at once, and a restart under an open tab. Unsaved estimates in two seasons and two tabs. Two managers editing one shipment, and two planners editing one market. A second person signing in over someone's half-typed note, which they weren't shown. With 5,000 shipments in 40 markets, no step from revising to accepting took over two seconds. Names of 40 or 100 letters with no space make two screens scroll sideways on a phone, which I don't count as a bug.
- **Mail, through an SMTP relay.** Nine refused addresses and two that hung held up nobody else's warning or invitation. A warning that was queued with no relay set was sent once there was one. Odd addresses, and a market's name with a lone dot on a line.
- **Releases and damaged data.** Data from before proposals came through both later releases, with its waiting mail and no notes on its old lines. The last release refuses to start on a history that has notes. A second server, and a journal that's emptied or has one bit changed, are refused. One that's cut short starts without its last changes, and logs that.
- **Accounts.** Two admins demoting each other at once, 60 times, always left one. A planner can't take over or withdraw an admin's invitation. ADMIN_EMAIL doesn't enable or promote an existing account. In scenes, an expired invitation, a session that ends under an open form, and a booking that's altered and sent again after a lost reply, which was saved once.
- **Not tried:** out/backup, since `stet deploy` needs a tool that isn't installed here.
