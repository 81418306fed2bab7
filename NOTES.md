# Notes

## Open questions about the spec
Each has been decided for now, as it says.

- **What is "the pipeline"?** The full amounts of the open deals that are expected to close in the quarter. So a win lowers it, as a loss does, and the report shows the quarter's won sales beside it.
- **How few is "too few"?** Under 10 of the team's finished deals at that stage. `MIN_FINISHED_DEALS` changes that.
- **What if the company has no finished deals at a stage either?** No rate is made up. Those open deals add nothing to the forecast, and their amount is shown as `unrated`.
- **Whose calendar, and which currency?** Calendar quarters, days in UTC, and one currency with two decimal places.
- **May a change be dated in the past?** Only by a director, so that history can be brought in from another system. That does alter reports about those days.
- **Which stages are there?** A fixed list: prospecting, qualified, proposal and negotiation, and then won or lost.

## Rules that must always hold
1. The starting pipeline plus the listed changes equals the ending pipeline to the cent, even when one deal changed in several ways.
2. Each change is listed under its true reason, and only once.
3. Every change to a deal is kept, and none is overwritten, even when two people save at once.
4. Win rates use only deals that had finished by the day in question.
5. A team with too few finished deals gets the company's win rate, and a team with enough gets its own.
6. The service's forecast is never less than what's been won, or more than that plus the whole pipeline.
7. A salesperson reaches only their own deals, and a manager only their own team's.
