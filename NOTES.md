# Notes

## Open questions about the spec
None.

## Rules that must always hold

### The reports
1. The starting pipeline plus the listed changes equals the ending pipeline to the cent, even when one deal changed in several ways.
2. The starting forecast plus `changes`, `others`, `rate_changes` and `rounding` equals the ending forecast to the cent, and so does each team's with its totals. Both forecasts are exactly what the forecast report gives for those days. `rounding` never hides a real change: before anything is rounded, the lines explain the whole difference.
3. Each change is listed under its true reason, and only once.
4. Win rates use only deals that had finished by the day in question. A team with too few gets the company's rate, and a team with enough gets its own.
5. The service's forecast is never less than what's been won, or more than that plus the whole pipeline.
6. However many reports are asked for, deals can still be saved and shown.

### A deal's history
7. Every change to a deal is kept, and none is overwritten, even when two people save at once.
8. A change never alters a report about a day before its `effective_on`.
9. A request that's refused changes nothing.
10. A deal has exactly one owner at a time, and its history shows who that was at each version.
11. A deal that's won or lost stays with its owner, and only a director can move a sale from one person to another.

### Access
12. A salesperson reaches only their own deals, and a manager only their own team's. A report goes by whose a deal was on the report's days. A manager's reports show no other team's deals or amounts, even when those moved the company's rate, and never who has a deal in another team.
13. A token that has been replaced or revoked no longer works, even for a request that was already waiting.

## Other rules that a user would notice

### Accounts and what they see
- An account can't be deleted, or moved to another team or role. When someone leaves, their token is revoked. Their manager can still update their deals, and a manager's own forecast stays.
- `ADMIN_TOKEN` signs in as account 1. That account has no other token, and the token routes answer 409 for it.
- A request that the database had already begun to work on when its token ended may still finish.
- A manager sees the company's counts of won and finished deals.
- Deals are numbered in order across the company, so the gaps in someone's own ids show how many others were added, though not by whom or for what.

### Changing a deal
- A change can't be dated in the future, or before the deal's last change. An update that changes nothing adds no version.
- A finished deal can be corrected or reopened.
- A won deal's closing date becomes the day that it was won, unless the request gives an earlier one or takes back a flip. It can't be later than that day, even in a correction, unless the deal is reopened and won again. It may be any earlier day, even in a quarter that has ended, which raises that quarter's sales from then on.
- A flip is a change into or out of `won`, and being entered as won isn't one. It takes back the deal's last flip if they have the same `effective_on`. Unless it sends a `close_on`, the closing date then goes back to what it was just before that flip.

### Both changes reports
- They compare only their two days, so a change that's undone between them isn't listed. Nor is a line that comes to 0.00.
- A line shows the name that its deal had on the second day.

### Changes in the pipeline
- A change of stage alone isn't listed, and nor is a date that moves within the quarter.
- If a deal changed in several ways, its date moves first, then its amount, and then it's won. So it crosses between quarters at its old amount, and is resized only in the quarter where it ends up.
- A deal that's postponed from an earlier quarter raises this one's pipeline, and one that's pulled forward into an earlier quarter lowers it.
- An open deal that's lost is listed only as lost, at the amount and in the quarter that it had on the first day.
- A deal that's added and finished between the two days is listed as added, and as won or lost, at the amount and in the quarter that it has on the second day.
- A revived loss is listed as added, and a win that's undone or reduced as a positive `won`.
- Changes of equal amount are in order of deal id.

### Win rates and the forecast
- A deal counts once toward the rate of each open stage that it was saved at, and not of one that it skipped. But a version's stage doesn't count if a later version with the same `effective_on` has an earlier open stage, even in a history that an older build saved. The deal still counts there if another of its versions does.
- "Too few" finished deals is judged for each stage. Deals of 0.00 count, and the company's rate is used however few deals it rests on.
- Each stage's weighted amount is rounded to the cent, half to even, for each team. The company's forecast is the sum of the teams'.

### Changes in the forecast
- A deal's worth to the quarter is its amount if it's won, and its amount times its team's rate for its stage if it's open. It's worth nothing if it's lost, unrated, or closing in another quarter. The rates are always the first day's, with the usual fallback to the company's.
- A deal that didn't exist or was lost on the first day is listed once, at its worth on the second: as `won` if it's won, and otherwise as `added`.
- Any other deal that's lost on the second day is listed only as `lost`, and takes away its first-day worth.
- The rest take three steps, each listed at the change in worth that it makes: the date (`postponed` or `pulled_forward`), then the amount (`resized`), then the stage (`won`, `advanced` or `moved_back`). The stages' order decides the reason, whatever the sign, and a reopened win has moved back.
- A line's `team_id` is the team whose forecast it explains, and its `owner_id` is the second day's owner.
- A rate change is a team's pipeline at one open stage on the second day, times its second-day rate less its first-day rate. A missing rate is shown as null, and counts as zero.
- Each line, a rate's too, is worked out from the exact fractions and rounded once to the cent, half to even. What's then left over for a team is its `rounding`.
- Changes of equal size go by deal id, and then by the order of the steps. Rate changes go by team id, and then by stage.

### Handovers
- The new owner may be anyone for whom the caller could add a deal, even someone with no working token. So only a director can hand a deal to another team. From that day it's the new owner's, and counts for their team.
- A handover is saved as one version, with whatever else the request changes. Naming the present owner changes nothing.
- Handing over a won or lost deal gets 409, even if the request would reopen it. It can be reopened first and then handed over, and an open deal can be handed over and finished at once.
- Only a director may hand over a deal that has ever been saved as won, however briefly. A manager gets 403, after the 400 on `owner_id` and the 409 for a finished deal.
- Someone who repeats a request with its `Idempotency-Key` gets the reply that they got before, even if the deal is no longer theirs.
- A deal counts toward the win rates of the team that it finished in, even at the stages that it was at in another.
- A handover within a team isn't listed, and nor is one among the teams that a pipeline changes report covers. The forecast changes report explains each team by itself, so it lists both sides of one between teams, each at its own team's first-day rates.
- A deal that was in one team on the first day, and is in another on the second, is taken to have been handed over before anything else happened to it. The old team lists it as `handed_out` and the new one as `handed_in`, as it stood on the first day, and all its other changes are the new team's. If it was lost on the first day, there's nothing to hand over, and the new team lists it as revived.
- A deal that's added and handed over between the two days is only listed by the team that has it on the second, as a new deal.
- The old team's lines have no `after`, and show the first day's name and owner, whoever reads them. If the deal was won on the first day, the old team's pipeline changes also list that win as undone.
- `totals` only has `handed_in` or `handed_out` when that isn't 0.00.
