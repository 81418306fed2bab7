# Reviews

## 2027-01-07, at 4d3d1d4, after handovers were added
**No bug was found.**

### What was tried
All of it was on the running server, with Postgres.
- About 4,000 random updates to 265 deals in four teams, many of them handovers. Each status, each history, everyone's list of deals, and 600 runs of the forecast and both changes reports agreed with a separate model, written from NOTES.md.
- Odd names, amounts, dates, ids and query strings, a stranger, the wrong role, and repeats of an `Idempotency-Key`, including eight at once.
- 32 callers who added, updated and handed over deals at once, and 16 who handed over the same deal. No request failed, and the shared deal kept every change.
- Reports on 50,000 deals with five versions each, as a director and as managers, and for a new team that had just been handed 4,000 deals. None took over 4 seconds.
- An upgrade from the build without handovers, with 300,000 deals and 2.4 million versions, killed partway and started again. The second start took 45 seconds, and three reports and a repeated request gave the same bytes as before. A handover then survived a kill, and the database refused direct changes to a deal's history and owner.

### For the owner to decide
README.md or NOTES.md allows each of these, but they could hurt someone.
1. **A manager can still move the credit for a sale.** A's deal was won on 2026-09-01, and naming B as its owner gets 409. But the manager then sent `{"stage":"proposal"}`, followed by B's `owner_id` with `"stage":"won"` and `"close_on":"2026-09-01"`. Both got 200, and the sale is now B's, with its old date. Neither changes report lists anything, and only the deal's history shows it. Should handing over a deal that was ever won be refused, or left to a director?
2. **The new team answers for what the old one did.** East cut a deal from 10,000 to 1,000 on 2026-11-03, and it was handed to West on the 5th. From the 2nd to the 9th, West's report has `handed_in` 10,000.00 and `resized` -9,000.00, although West never had it at 10,000. East's has only `handed_out` -10,000.00, so its cut isn't in its report. Should a deal change teams as it stood on the day of the handover? This belongs with the first open question in NOTES.md.
3. **The old team's manager can follow a deal through later handovers.** That deal went on to a third team on the 12th. East's forecast changes report names West's salesperson with `to=2026-11-09`, and the third team's with `to=2026-11-13`. So trying each day shows who has had it, and when. This is the second open question in NOTES.md.
4. **A deal can be handed to someone who has left.** Naming an account whose token was revoked gets 200, and `GET /accounts` doesn't show who has left. No salesperson can then see the deal. The ticket allows it, since a deal can be added for that person too. Should it be refused?
5. **In a very large company, even a small team's forecast changes report is slow.** With those 300,000 deals, it took 16 seconds for a team that has none. When one director asked for four at once, one got 504 after 30 seconds. Is the service meant for that many deals?
