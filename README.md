# Sales Pipeline Changes

An HTTP service on Postgres that explains how a quarter's expected sales changed between two dates. Salespeople update their deals, which can be handed to a colleague, and every change is kept. Reports sort the difference between any two days into deals added, won, lost, resized, postponed or pulled forward. The service also learns win rates by stage, sets its own forecast beside each manager's, and explains why that forecast changed. NOTES.md has the choices that were made where SPEC.md is silent.

## Running it
Postgres 14 or later has to be installed.

    stet build
    export ADMIN_TOKEN=$(openssl rand -hex 16)
    kit/bin/with-database tmp/main &    # on a development database, unless DATABASE_URL is set

| Setting | Meaning |
|-|-|
| `ADMIN_TOKEN` | The token of the first director, of 16 bytes or more |
| `DATABASE_URL` | The Postgres database. The server creates its tables |
| `HOST`, `PORT` | Where it listens, which is 127.0.0.1:8080 by default |
| `HOSTS` | The names that it answers to, when it's deployed |
| `MIN_FINISHED_DEALS` | How many finished deals a team needs at a stage to get its own win rate. The default is 10 |

Once it's listening, this enters two deals' history as the director, and asks why the pipeline fell:

    api() { path=$1; shift; curl -s "127.0.0.1:8080$path" -H "Authorization: Bearer $ADMIN_TOKEN" "$@"; echo; }
    api /teams --json '{"name":"East"}'
    api /accounts --json '{"name":"Ann","role":"salesperson","team_id":1}'
    api /deals --json '{"name":"Acme","owner_id":2,"stage":"proposal","amount":5000,"close_on":"2026-12-15","effective_on":"2026-11-02"}'
    api /deals --json '{"name":"Bolt","owner_id":2,"stage":"proposal","amount":3000,"close_on":"2026-12-20","effective_on":"2026-11-02"}'
    api /deals/1 -X PATCH --json '{"stage":"won","amount":4500,"effective_on":"2026-11-05"}'
    api /deals/2 -X PATCH --json '{"close_on":"2027-01-20","effective_on":"2026-11-06"}'
    api '/quarters/2026-Q4/changes?from=2026-11-02&to=2026-11-09'
    api /quarters/2027-Q1/forecast

The pipeline goes from 8000.00 to 0.00: Acme was resized (-500.00) and won (-4500.00), and Bolt was postponed (-3000.00).

**The service is meant for up to 100,000 deals.** The changes report isn't paged, and a reply that hasn't been read holds its memory, even after its turn. With 50,000 deals, 60 unread replies took the server to 1.4 GB, and 2,000 took it to 3.4 GB.

**To upgrade from a build without handovers,** stop its copies first, since they can't save a deal once the tables have changed. The new build then gives each saved version its deal's owner, which takes about 15 seconds with 800,000 versions. The old build can't be started again after that.

## Routes
Send a token as `Authorization: Bearer …`. A salesperson reaches their own deals, a manager their team's, and a director all of them. Amounts are JSON numbers with up to two decimal places. A write that's repeated with the same `Idempotency-Key` header is done once, apart from issuing a token. A list has `items`, up to `limit` (100) of them, and a `next` to pass as `after`. Fields in brackets are optional.

| Route | Who | Takes | Does |
|-|-|-|-|
| `POST /teams` | director | `name` | Adds a team |
| `POST /accounts` | director | `name`, `role`, [`team_id`] | Adds a `salesperson` or a `manager` to a team, or a `director` |
| `POST`, `DELETE /accounts/:id/token` | director | | Replaces or revokes the account's token, unless that's `ADMIN_TOKEN` |
| `GET /teams`, `/accounts`, `/deals`, `/deals/:id` | all | | Shows those within reach |
| `POST /deals` | all | `name`, `stage`, `amount`, `close_on`, [`owner_id`, `effective_on`] | Adds a deal |
| `PATCH /deals/:id` | all | [`name`, `stage`, `amount`, `close_on`, `owner_id`, `effective_on`] | Saves a new version. Another `owner_id` hands an open deal over, which takes a director if it was ever won |
| `GET /deals/:id/history` | all | | Lists every version, with its owner, and who saved it and when |
| `GET /quarters/:quarter/changes` | manager, director | `?from`, [`to`, `team_id`] | Explains the change in the pipeline |
| `GET /win-rates` | manager, director | [`?as_of`, `team_id`] | Gives the company's and each team's rates |
| `POST /quarters/:quarter/forecast` | manager | `amount` | Submits the sales that they expect of their team, including what's already won |
| `GET /quarters/:quarter/forecast` | manager, director | [`?as_of`, `team_id`] | Gives the service's forecast beside each manager's |
| `GET /quarters/:quarter/forecast/changes` | manager, director | `?from`, [`to`, `team_id`, `limit`] | Explains the change in the service's forecast |
| `GET /healthz` | anyone | | Says that the server is up |

The stages are `prospecting`, `qualified`, `proposal`, `negotiation`, `won` and `lost`. A date in a report means the end of that day in UTC, and `to` and `as_of` are today if they're left out.

**To undo a slip** into or out of `won`, send the old stage the same day, with no `close_on`. The deal gets its closing date back. On a later day, send the date too.

**The changes report** has `starting_pipeline`, `ending_pipeline`, net `totals` for the six reasons, and the `changes` themselves, with the largest fall first. Each shows the deal `before` and `after`. `starting_sales` and `ending_sales` are what the quarter had won by each day.

**A deal that changed teams** is `handed_out` of one team's figures and `handed_in` to the other's, in both changes reports. `totals` only has those two reasons when they aren't 0.00, and the old team's lines have no `after`. Both are at the first day's terms, so whatever else happened to the deal is listed as the new team's. To see what the old team had done by then, split the report at the day before the handover. A handover within a team isn't listed. NOTES.md has the details.

**A win rate** is the share that were won, of the finished deals that were at a stage. Its `basis` says whether it's the team's or the company's. A mistyped stage doesn't count if it's corrected to an earlier open stage on the same day, even in a history that an older build saved. A mistake that's corrected on a later day, or to a later stage, still counts.

**The forecast** is what's been won, plus each stage's open deals times its rate. A manager's `gap` is how far their figure is above it.

**The forecast changes report** has `starting_forecast`, `ending_forecast` and `totals`, for everyone that it covers and for each of its `teams`. An amount is positive if it raised the forecast, and NOTES.md says how each is worked out.
- `changes` has what the deals did, at the first day's win rates: `added`, `won`, `lost`, `resized`, `postponed`, `pulled_forward`, `advanced` or `moved_back`. Each has the same fields as in the changes report, plus `team_id` and `owner_id`, which is the second day's owner, or on a `handed_out` line the first day's. The largest comes first, ignoring sign, and only `limit` are shown, which is 100 by default and from 1 to 10,000.
- `others` has the `count` and `amount` of the changes that were cut off. The totals include them.
- `rate_changes` has what the win rates did, for each team and stage: the second day's `pipeline`, the `amount`, and the rate `before` and `after`, or null. Their total is `win_rates`.
- `rounding`, in the totals, is what's left over because each line is rounded to the cent.

## What's proved, and what's tested
The proofs are of the calculations, and hold for any deals that they're given.

**Proved of the changes report,** which explains the pipeline:
- The starting pipeline plus the listed changes equals the ending pipeline to the cent, and so does the starting pipeline plus the totals. The `won` total lowers the pipeline by exactly what the quarter's sales rose.
- A deal is listed once for each reason that happened to it, unless that comes to 0.00, and for no other. Each line has the amount that NOTES.md gives, and the deal's own id, name, `before` and `after`. Each total is the sum of its reason's lines, and the largest fall comes first.
- An open deal that's lost, or postponed out of the quarter, leaves at its old amount whatever else changed, unless it also left the report's teams. One that's added and finished between the two days is listed both ways.
- What's postponed or pulled out of one quarter enters the other at the same amount.
- When a deal changes teams, it's handed out of one pipeline and in to the other at the same amount. Under every other reason, the two teams' figures for it add up to the company's, and the old team never shows it as lost. The amounts needn't match in the forecast changes report, where each team uses its own win rates.

**Proved of the win rates and the forecast:**
- Win rates count only won and lost deals. A team's own are used exactly when it has enough, and otherwise the company's. The `rate` that's shown is that fraction to four places.
- A team's forecast is its own won deals, plus its own open deals at each stage times that stage's rate, rounded to the cent. Its `won`, `pipeline` and `unrated` are its own too, and other teams' amounts make no difference to any of it.
- A team's forecast is at least its `won`, and at most that plus its `pipeline`. So is the total of several teams'.
- The managers' forecasts that are shown with a team are just that team's, and each `gap` is from that team's forecast.

**Proved of the forecast changes report:**
- The starting forecast plus `changes`, `others`, `rate_changes` and `rounding` equals the ending forecast to the cent. So does the starting forecast plus the totals, for each team and for all of them. A team's two forecasts are what the forecast report works out from the same deals.
- `rounding` hides no real change: before anything is rounded, the lines explain the whole difference. A team's `rounding` is at most 6 cents, plus 1.5 cents for each of its deals that changed or left, and 0.5 for each that joined.
- Within a team, each deal has exactly the lines and amounts that NOTES.md gives it, with its own id, team, owner and name. Each stage's change in rate is as NOTES.md gives it too. Each of the team's totals is the sum of its lines.
- A `won` line is never a fall, and a `lost` line is never a rise. A deal that ends up lost has no other line in its team, apart from `handed_in`. Only a deal that joined the team is `handed_in`, and one that left has no line but `handed_out`.
- When the lines are cut off, the largest are kept, in the order that NOTES.md gives, and `others` has the count and sum of the rest.
- Each team's figures come from its own deals and the counts behind the win rates. No line is of a team that the report doesn't cover.

**Also proved:**
- In both changes reports, a team's lines for a deal that left it don't depend on which other team has it, or on its new owner, name, stage, amount or closing date. Its win or loss can still move the company's win rates, and so that team's forecast.
- An update takes the stage, amount and closing date that it sends, and leaves the others alone, unless it moves the deal into or out of `won` and sends no date. Then if the deal's last such move was the same day, it gets the date that it had before that move. Otherwise a deal that's newly won closes that day.
- So a stage that's changed and put straight back the same day leaves the deal's stage, amount and closing date as they were. Finding the deal's last move is only tested.

**Where the proofs stop.** They don't cover:
- The SQL, the JSON, or a handler's passing on the right caller, days, quarter and other values. A quarter's first and last days are taken as given.
- Sorting the deals into teams for the two changes reports. If a deal were left out, given twice or put in the wrong team, the report would be wrong and still add up.
- Putting the teams together in the forecast changes report. It's proved that the result adds up, but only tested that it shows the teams' lines unchanged, cuts them off at `limit`, and has the sum of the teams' totals under each reason.

A total that's too large to hold, which takes over nine million of the largest deals, fails the request.

**Checked on every write,** by the database: no version of a deal is changed or deleted, and versions are in order of date. Each version has one owner, who's in its team, and a deal's owner is that of its last version. The version after a won or lost one has the same owner, and once a deal has been won, only a director's version changes its owner.

**Only tested:**
- Finding each deal's state and team on a day, whether it joined or left a report's teams, and counting deals for the win rates, which includes leaving out corrected stages. On generated histories, which include handovers, src/main.tests compares each line and total of both changes reports, each win rate, each of the service's forecast figures and each deal's history with a plain model, which also says when a sale's closing date is refused as too late. It also checks that the forecast changes report starts and ends at what the forecast report gave, that its totals are the sums of the teams', and that its rate changes are in order of team. Finding each manager's latest forecast is tested by example.
- That a change never alters the reports about earlier days. src/main.tests compares them byte for byte as later days are entered.
- That slips do no harm. On generated histories, src/slips.tests compares each closing date with a plain model, tries stages and takes them back, and compares the win rates with and without mistyped stages.
- Who can reach what. src/access.tests tries each route across two teams, and across two salespeople in one team.
- Who may hand a deal to whom, and that a refused handover changes nothing. src/handovers.tests also has generated runs in which a manager tries to move a sale, and handovers that race with each other, with a win and with a reopening, and src/database.tests opens the data of a build without handovers.
- That a token stops working once it's replaced or revoked, on generated runs of those steps, and that each route then refuses a request that was already waiting.
- That nothing leaks. One team's replies, including refusals, are compared byte for byte when another team's amounts, deal names, open stages and submitted forecasts differ, or when a deal that it handed over is changed in different ways or goes to different teams. So are a salesperson's when a colleague's deal differs. Two things do show: the company's counts of won and finished deals, to a manager, and how many deals have been added, in a new deal's id. How long a reply takes isn't compared.
- That every change is kept when people save at once, when the server or its connection to the database fails, and when a request is retried.
- That deals can be saved and shown while 200 reports are stalled, and that one manager's reports don't hold up another's. It's proved that the four reports' queries of the deals only run during a turn, but not that the turns leave enough connections free. Keep `SQL_POOL` at its default of 16, or above.

test/large_company.py runs the built server with 50,000 deals that all changed in one quarter, and test/large_handover.py runs both changes reports on as many that all changed teams. slow/largest_company.sh runs both with 100,000, which takes two minutes and isn't part of the gate. At that size the win rates and the forecast take about a second, and the two changes reports about three, whatever the `limit`. One report at a time needs about 300 MB. A report's time grows with the number of deals and their versions, and it's stopped at 30 seconds.
