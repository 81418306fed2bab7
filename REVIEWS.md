# Reviews
The owner has answered all of the questions below, and NOTES.md has the rules as they now stand. The first review's 1 and 3, and the second's 3 and 4, were faults and are fixed. The rest stay as they were.

## 2027-01-07, at 4d3d1d4, after handovers were added
**No bug was found.**

### What was tried
All of it was on the running server, with Postgres.
- About 4,000 random updates to 265 deals in four teams, many of them handovers. Each status, each history, everyone's list of deals, and 600 runs of the forecast and both changes reports agreed with a separate model, written from NOTES.md.
- Odd names, amounts, dates, ids and query strings, a stranger, the wrong role, and repeats of an `Idempotency-Key`, including eight at once.
- 32 callers who added, updated and handed over deals at once, and 16 who handed over the same deal. No request failed, and the shared deal kept every change.
- Reports on 50,000 deals with five versions each, as a director and as managers, and for a new team that had just been handed 4,000 deals. None took over 4 seconds.
- An upgrade from the build without handovers, with 300,000 deals and 2.4 million versions, killed partway and started again. The second start took 45 seconds, and three reports and a repeated request gave the same bytes as before. A handover then survived a kill, and the database refused direct changes to a deal's history and owner.

### For the owner to decide
README.md or NOTES.md allows each of these, but they could hurt someone.
1. **A manager can still move the credit for a sale.** A's deal was won on 2026-09-01, and naming B as its owner gets 409. But the manager then sent `{"stage":"proposal"}`, followed by B's `owner_id` with `"stage":"won"` and `"close_on":"2026-09-01"`. Both got 200, and the sale is now B's, with its old date. Neither changes report lists anything, and only the deal's history shows it. Should handing over a deal that was ever won be refused, or left to a director?
2. **The new team answers for what the old one did.** East cut a deal from 10,000 to 1,000 on 2026-11-03, and it was handed to West on the 5th. From the 2nd to the 9th, West's report has `handed_in` 10,000.00 and `resized` -9,000.00, although West never had it at 10,000. East's has only `handed_out` -10,000.00, so its cut isn't in its report. Should a deal change teams as it stood on the day of the handover? This belongs with the first open question in NOTES.md.
3. **The old team's manager can follow a deal through later handovers.** That deal went on to a third team on the 12th. East's forecast changes report names West's salesperson with `to=2026-11-09`, and the third team's with `to=2026-11-13`. So trying each day shows who has had it, and when. This is the second open question in NOTES.md.
4. **A deal can be handed to someone who has left.** Naming an account whose token was revoked gets 200, and `GET /accounts` doesn't show who has left. No salesperson can then see the deal. The ticket allows it, since a deal can be added for that person too. Should it be refused?
5. **In a very large company, even a small team's forecast changes report is slow.** With those 300,000 deals, it took 16 seconds for a team that has none. When one director asked for four at once, one got 504 after 30 seconds. Is the service meant for that many deals?

## 2027-01-07, at c0c699f, a second look at the same code
**No bug was found.**

### What was tried
All of it was on the built server, with Postgres, and in places that the review above left out.
- 18 days across a year's end, on a database clock that the test set to each day's first and last instant, with the database's time zone 14 hours off UTC. There were 2,160 random writes through two copies of the server, and none was backdated. Each day's forecasts, managers' figures and gaps agreed with a separate model. 576 reports gave the same bytes at the end as on their own day, and again after `pg_dump` and `pg_restore`.
- Managers' forecasts with the largest and oddest amounts and quarters, bad settings, README.md's example, an `Idempotency-Key` used for another request or by another person, and 16 callers who raced to add one team or to replace one token.
- 3,000 writes, retried on either of two copies while their database connections were cut several times a second. Each was saved exactly once.
- Up to 2,000 reports at once on 50,000 deals, from callers who never read the reply. Every deal was still saved and shown, within a quarter of a second.
- An import of 24,000 deals through the routes, by 16 callers, with reports as it grew. Also 5,000 deals with a year of daily versions, one deal with 100,000, a new team that the database had no statistics for, and paging through 162,000 deals. No request failed, and the slowest report took 7 seconds.

### For the owner to decide
README.md or NOTES.md allows each of these, but they could hurt someone. The five above are still open.
1. **One salesperson can move another team's forecast with deals worth nothing.** West had 1,000,000 at proposal, at the company's rate of 1 of 2. An East salesperson added eight deals of 0.00 at proposal and won them, and West's forecast went from 500,000.00 to 900,000.00. Neither changes report lists those deals, so the director sees only a rate change of 400,000.00. Should a deal of 0.00 count toward a rate?
2. **The company's rate may rest on a single deal.** West had 1,000,000 at prospecting, unrated. East then won one deal of 100 that had been at prospecting, and all of the 1,000,000 entered West's forecast. Should the company need a minimum too?
3. **A mistyped stage counts toward the win rates for good.** A deal was entered at negotiation, corrected to prospecting at once, and then lost. Negotiation's rate went from 1 of 1 to 1 of 2, which halved the forecast for another deal of 100,000. Should a stage count only if the deal was still at it when a day ended?
4. **Undoing a slip can move a sale to another quarter.** A deal of 10,000 was won on 2026-11-05. On 2027-01-07 its owner sent `{"stage":"lost"}`, and then `{"stage":"won"}` to put it back. The sale left 2026-Q4 for 2027-Q1, and the changes report calls it postponed. Sending the old `close_on` avoids that. Should a win that's restored on the same day keep its date?
5. **A manager who has left still has a forecast.** After their token was revoked, their last figure and its `gap` stayed beside their colleague's, with nothing to tell them apart but the ids and dates. No one can withdraw it. Should it be dropped from that day on?
6. **The changes report can need more memory than README.md suggests.** Replies that aren't read pile up beyond the four turns: with 50,000 deals, one manager's 60 requests took the server to 1.4 GB, and 50 managers' 2,000 took it to 3.4 GB. And with 400,000 changed deals whose names are 200 Japanese characters, the whole company's report gets 507, though one team's works. Should it have a `limit`, as the forecast changes report does?
