# Notes

## Open questions about the spec
None.

## Rules that must always hold
1. The starting pipeline plus the listed changes equals the ending pipeline to the cent, even when one deal changed in several ways.
2. Each change is listed under its true reason, and only once.
3. Every change to a deal is kept, and none is overwritten, even when two people save at once.
4. Win rates use only deals that had finished by the day in question.
5. A team with too few finished deals gets the company's win rate, and a team with enough gets its own.
6. The service's forecast is never less than what's been won, or more than that plus the whole pipeline.
7. A salesperson reaches only their own deals, and a manager only their own team's. A report goes by whose a deal was on the report's days.
8. However many reports are asked for, deals can still be saved and shown.
9. A token that has been replaced or revoked no longer works, even for a request that was already waiting.
10. The starting forecast plus the forecast changes report's `changes`, `others`, `rate_changes` and `rounding` equals the ending forecast to the cent, and so does each team's with its totals. Both forecasts are exactly what the forecast report gives for those days.
11. `rounding` never hides a real change: before anything is rounded, the lines explain the whole difference.
12. A manager sees no other team's deals or amounts, even when those moved the company's rate.
13. A deal has exactly one owner at a time, and its history shows who that was at each version.
14. A request that's refused changes nothing.
15. A deal that's won or lost stays with its owner.
16. A change never alters a report about a day before its `effective_on`.
17. Only a director can move a sale from one person to another.
18. A manager's reports never show who has a deal in another team.

## Other rules that a user would notice

### Settled by the owner
- The pipeline is the full amounts of the open deals that are expected to close in the quarter. So a win lowers it, as a loss does, and the changes report shows the quarter's won sales beside it.
- "Too few" is under 10 of the team's finished deals at that stage, and is judged for each stage. `MIN_FINISHED_DEALS` changes that.
- If the company has no finished deals at a stage either, no rate is made up. Those open deals add nothing to the forecast, and their amount is shown as `unrated`.
- Quarters are calendar quarters, days are in UTC, and there's one currency, with two decimal places.
- Only a director may date a change in the past, so that history can be brought in from another system. That does alter reports about those days.
- The stages are a fixed list: prospecting, qualified, proposal and negotiation, and then won or lost.
- It's no secret how many deals other people have. Deals are numbered in order across the company, so the gaps in someone's own ids show how many others were added, though not by whom or for what.
- A salesperson may put a sale in a quarter that has ended. A won deal may be given any earlier closing date, which raises that quarter's sales from then on.
- A deal that's entered as already won or lost counts toward no win rate, since it was never at an open stage. So importing only how old deals ended teaches the service nothing.
- An overdue deal doesn't move to the current quarter. Until someone updates it, it stays in the pipeline and the forecast of its closing date's quarter, even once that has ended.
- There's no limit on what one person may store, since everyone who has a token is an employee. Nothing can be deleted, so a runaway client would slow everyone's reports for good.
- A deal that changes teams is listed as `handed_out` and `handed_in`, at the first day's terms.
- A deal may be handed to someone with no working token, and a manager's forecast stays after their token is revoked.
- Deals of 0.00 count toward win rates, and the company's rate is used however few deals it rests on.
- The service is meant for up to 100,000 deals, and the changes report isn't paged.

### The changes report, which explains the pipeline
- It compares only its two days, so a change that's undone between them isn't listed. Nor is a change of stage alone, a date that moves within the quarter, or anything worth 0.00.
- If a deal changed in several ways, its date moves first, then its amount, and then it's won. So it crosses between quarters at its old amount, and is resized only in the quarter where it ends up.
- A deal that's postponed from an earlier quarter raises this one's pipeline, and one that's pulled forward into an earlier quarter lowers it.
- An open deal that's lost is listed only as lost, at the amount and in the quarter that it had on the first day.
- A deal that's added and finished between the two days is listed as added, and as won or lost, at the amount and in the quarter that it has on the second day.
- A change shows the name that its deal had on the second day. Changes of equal amount are in order of deal id.
- A revived loss is listed as added, and a win that's undone or reduced as a positive `won`.

### The forecast changes report
- It compares only its two days, and a change shows the name that its deal had on the second.
- A deal's worth to the quarter is its amount if it's won, and its amount times its team's rate for its stage if it's open. It's worth nothing if it's lost, unrated, or closing in another quarter. The rates are always the first day's, with the usual fallback to the company's.
- A deal that didn't exist or was lost on the first day is listed once, at its worth on the second: as `won` if it's won, and otherwise as `added`.
- Any other deal that's lost on the second day is listed only as `lost`, and takes away its first-day worth.
- The rest take three steps, each listed at the change in worth that it makes: the date (`postponed` or `pulled_forward`), then the amount (`resized`), then the stage (`won`, `advanced` or `moved_back`). The stages' order decides the reason, whatever the sign, and a reopened win has moved back.
- A rate change is a team's pipeline at one open stage on the second day, times its second-day rate less its first-day rate. A missing rate counts as zero.
- Each line is worked out from the exact fractions and rounded once to the cent, half to even. One that comes to 0.00 is left out, even if it's a rate's. What's then left over for a team is its `rounding`.
- The largest change comes first, ignoring sign. Ties go by deal id, and then by the order of the steps. Rate changes go by team id, and then by stage.

### Handing a deal over
- The new owner may be anyone for whom the caller could add a deal, so only a director can hand one to another team. From that day it's the new owner's, and counts for their team.
- A handover is saved as one version, with whatever else the request changes. Naming the present owner changes nothing.
- Handing over a won or lost deal gets 409, even if the request would reopen it. It can be reopened first and then handed over, and an open deal can be handed over and finished at once.
- Only a director may hand over a deal that has ever been saved as won, however briefly. A manager gets 403, after the 400 on `owner_id` and the 409 for a finished deal.
- A deal counts toward the win rates of the team that it finished in, even at the stages that it was at in another.
- A handover among the teams that a changes report covers isn't listed. The forecast changes report explains each team by itself, so it lists both sides of one between teams, each at its own team's first-day rates.
- A deal that was in one team on the first day, and is in another on the second, is taken to have been handed over before anything else happened to it. The old team lists it as `handed_out` and the new one as `handed_in`, as it stood on the first day, and all its other changes are the new team's. If it was lost on the first day, there's nothing to hand over, and the new team lists it as revived.
- A deal that's added and handed over between the two days is only listed by the team that has it on the second, as a new deal.
- The old team's lines have no `after`, and show the first day's name, since the rest is now another team's business. If the deal was won on the first day, its changes report also lists that win as undone.
- `totals` only has `handed_in` or `handed_out` when that isn't 0.00.
- A `handed_out` forecast line's `owner_id` is the deal's owner on the first day, whoever reads it, and any other line's is the second day's. A line's `team_id` is the team whose forecast it explains.
- Someone who repeats a request with its `Idempotency-Key` gets the reply that they got before, even if the deal is no longer theirs.

### Everything else
- A finished deal can be corrected or reopened.
- A won deal's closing date becomes the day that it was won, unless the request gives an earlier one or takes back a move. It can't be later, even in a correction, unless the deal is reopened and won again.
- A move into or out of `won` takes back the deal's last such move, if they have the same `effective_on`. Unless it sends a `close_on`, the closing date goes back to what it was just before that move. Being entered as won isn't a move.
- A change can't be dated in the future, or before the deal's last change. An update that changes nothing adds no version.
- A deal's amount is from 0 to 10,000,000,000, and a name has up to 200 characters.
- Deals and accounts can't be deleted, and an account can't be moved to another team or role. When someone leaves, their token is revoked, and their manager can still update their deals or hand them over.
- A deal counts once toward the win rate of each stage that it was saved at, and not of a stage that it skipped. But a version's open stage doesn't count if a later version with the same `effective_on` has an earlier open stage. The deal still counts there if another of its versions does.
- Each stage's weighted amount is rounded to the cent, half to even, for each team. The company's forecast is the sum of the teams'.
- Each copy of the server runs four reports at once, and at most two for one account. Another waits up to 20 seconds, and then gets 503 with `Retry-After`.
- A request that the database had already begun to work on when its token ended may still finish.
- A manager sees the company's counts of won and finished deals.
- `ADMIN_TOKEN` signs in as account 1, and is only revoked by changing that setting. That account has no other token, and the token routes answer 409 for it.
