# Notes

## Open questions about the spec
Each has been decided for now, as it says.

- **What is "the pipeline"?** The full amounts of the open deals that are expected to close in the quarter. So a win lowers it, as a loss does, and the report shows the quarter's won sales beside it.
- **How few is "too few"?** Under 10 of the team's finished deals at that stage. `MIN_FINISHED_DEALS` changes that.
- **What if the company has no finished deals at a stage either?** No rate is made up. Those open deals add nothing to the forecast, and their amount is shown as `unrated`.
- **Whose calendar, and which currency?** Calendar quarters, days in UTC, and one currency with two decimal places.
- **May a change be dated in the past?** Only by a director, so that history can be brought in from another system. That does alter reports about those days.
- **Which stages are there?** A fixed list: prospecting, qualified, proposal and negotiation, and then won or lost.
- **Is it a secret how many deals other people have?** No. Deals are numbered in order across the company, so the gaps in someone's own ids show how many others were added, though not by whom or for what. Hiding that would take random ids.
- **May a salesperson put a sale in a quarter that has ended?** Yes. A won deal may be given any earlier closing date, which raises that quarter's sales from then on. The alternative is to leave that to directors.
- **Should a deal that's entered as already won or lost count toward the win rates?** It doesn't, since it was never at an open stage. So importing only how old deals ended teaches the service nothing. The alternative is to count it at the first stage, or at all of them.
- **Should an overdue deal move to the current quarter?** No. Until someone updates it, it stays in the pipeline and the forecast of its closing date's quarter, even once that has ended.
- **Is there a limit on what one person may store?** No, since everyone who has a token is an employee. Nothing can be deleted, so a runaway client would slow everyone's reports for good. The alternative is a daily quota.

## Rules that must always hold
1. The starting pipeline plus the listed changes equals the ending pipeline to the cent, even when one deal changed in several ways.
2. Each change is listed under its true reason, and only once.
3. Every change to a deal is kept, and none is overwritten, even when two people save at once.
4. Win rates use only deals that had finished by the day in question.
5. A team with too few finished deals gets the company's win rate, and a team with enough gets its own.
6. The service's forecast is never less than what's been won, or more than that plus the whole pipeline.
7. A salesperson reaches only their own deals, and a manager only their own team's.
8. However many reports are asked for, deals can still be saved and shown.
9. A token that has been replaced or revoked no longer works, even for a request that was already waiting.

## Other rules that a user would notice
- A report compares only its two days, so a change that's undone between them isn't listed. Nor is a change of stage alone, a date that moves within the quarter, or anything worth 0.00.
- If a deal changed in several ways, its date moves first, then its amount, and then it's won. So it crosses between quarters at its old amount, and is resized only in the quarter where it ends up.
- A deal that's postponed from an earlier quarter raises this one's pipeline, and one that's pulled forward into an earlier quarter lowers it.
- An open deal that's lost is listed only as lost, at the amount and in the quarter that it had on the first day.
- A deal that's added and finished between the two days is listed as added, and as won or lost, at the amount and in the quarter that it has on the second day.
- A change shows the name that its deal had on the second day. Changes of equal amount are in order of deal id.
- A finished deal can be corrected or reopened. A revived loss is listed as added, and a win that's undone or reduced as a positive `won`.
- A won deal's closing date becomes the day that it was won, unless the request gives an earlier one. It can't be later, even in a correction, unless the deal is reopened and won again.
- A change can't be dated in the future, or before the deal's last change. An update that changes nothing adds no version.
- A deal's amount is from 0 to 10,000,000,000, and a name has up to 200 characters.
- Deals and accounts can't be deleted or moved to another owner, team or role. When someone leaves, their token is revoked, and their manager can still update their deals.
- A deal counts once toward the win rate of each stage that it was ever saved at, and not of a stage that it skipped. "Too few" is judged for each stage, and the company's rate is used however few deals it rests on.
- Each stage's weighted amount is rounded to the cent, half to even, for each team. The company's forecast is the sum of the teams'.
- Each copy of the server runs four reports at once, and at most two for one account. Another waits up to 20 seconds, and then gets 503 with `Retry-After`.
- A request that the database had already begun to work on when its token ended may still finish.
- A manager sees the company's counts of won and finished deals, but no other team's deals or amounts.
- `ADMIN_TOKEN` signs in as account 1, and is only revoked by changing that setting. That account has no other token, and the token routes answer 409 for it.
