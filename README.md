# Sales Pipeline Changes

This HTTP service tells a sales director why a quarter's expected sales changed between two dates. Salespeople update their deals, and every change is kept in Postgres. The service explains the difference deal by deal, to the cent. It also learns win rates from finished deals, and sets its own forecast beside each manager's.

## Finding out why the pipeline fell
With Postgres 14 or later installed, build the server and start it on a development database:

    stet build
    export ADMIN_TOKEN=$(openssl rand -hex 16)
    kit/bin/with-database tmp/main &

Once it's listening, enter two deals' history as the director, and ask what changed in a week:

    api() { path=$1; shift; curl -s "127.0.0.1:8080$path" -H "Authorization: Bearer $ADMIN_TOKEN" "$@"; echo; }
    api /teams --json '{"name":"East"}'
    api /accounts --json '{"name":"Ann","role":"salesperson","team_id":1}'
    api /deals --json '{"name":"Acme","owner_id":2,"stage":"proposal","amount":5000,"close_on":"2026-12-15","effective_on":"2026-11-02"}'
    api /deals --json '{"name":"Bolt","owner_id":2,"stage":"proposal","amount":3000,"close_on":"2026-12-20","effective_on":"2026-11-02"}'
    api /deals/1 -X PATCH --json '{"stage":"won","amount":4500,"effective_on":"2026-11-05"}'
    api /deals/2 -X PATCH --json '{"close_on":"2027-01-20","effective_on":"2026-11-06"}'
    api '/quarters/2026-Q4/changes?from=2026-11-02&to=2026-11-09'

The pipeline goes from 8000.00 to 0.00. Acme was resized (-500.00) and won (-4500.00), and Bolt was postponed (-3000.00).

## The reports
Managers and directors can read four reports. Each covers all the teams that the caller may see, unless it's given a `team_id`. Quarters are calendar quarters, and a date means the end of that day in UTC. `to` and `as_of` are today if they're left out. NOTES.md says how each line is worked out.

**Why did the pipeline change?** Ask `GET /quarters/:quarter/changes?from=…&to=…`. The pipeline is the full amounts of the open deals that are expected to close in the quarter. So a win lowers it, and the quarter's won sales are shown beside it. The report lists the deals that were `added`, `won`, `lost`, `resized`, `postponed` or `pulled_forward`, or `handed_in` or `handed_out` between teams. The largest fall comes first, each line shows the deal `before` and `after`, and `totals` adds them up by reason.

**How often are deals won?** Ask `GET /win-rates?as_of=…`. A stage's rate is the share that were won, of the finished deals that were at that stage. A team with too few of those gets the company's rate, and `basis` says which was used.

**What will the quarter sell?** Ask `GET /quarters/:quarter/forecast?as_of=…`. The forecast is what's been won, plus each stage's open deals times its rate. Deals at a stage where nobody has finished one add nothing, and are shown as `unrated`. Each manager's latest figure is shown too, and its `gap` is how far it's above the service's.

**Why did the forecast change?** Ask `GET /quarters/:quarter/forecast/changes?from=…&to=…`. `changes` lists what the deals did, for the same reasons and also `advanced` and `moved_back`, and `rate_changes` lists what the win rates did. An amount is positive if it raised the forecast. Only the `limit` largest changes are shown, ignoring sign, which is 100 by default and up to 10,000. `others` counts and sums the rest. The `totals`, for everyone and for each team, include those, the `win_rates` and any `rounding`.

## The other routes
Send a token as `Authorization: Bearer …`. A salesperson reaches their own deals, a manager their team's, and a director all of them. Fields in brackets are optional.

| Route | Who | Takes | Does |
|-|-|-|-|
| `POST /deals` | all | `name`, `stage`, `amount`, `close_on`, [`owner_id`, `effective_on`] | Adds a deal |
| `PATCH /deals/:id` | all | any of those | Saves a new version. Another `owner_id` hands the deal over |
| `GET /deals/:id/history` | all | | Lists every version, with its owner, and who saved it and when |
| `GET /teams`, `/accounts`, `/deals`, `/deals/:id` | all | | Shows those within reach |
| `POST /quarters/:quarter/forecast` | manager | `amount` | Submits the sales that they expect of their team, including what's already won |
| `POST /teams` | director | `name` | Adds a team |
| `POST /accounts` | director | `name`, `role`, [`team_id`] | Adds a `salesperson` or a `manager` to a team, or a `director` |
| `POST`, `DELETE /accounts/:id/token` | director | | Replaces or revokes the account's token |
| `GET /healthz` | anyone | | Says that the server is up |

The stages are `prospecting`, `qualified`, `proposal`, `negotiation`, `won` and `lost`. A write that's repeated with the same `Idempotency-Key` header is done once, apart from issuing a token. A list has up to `limit` `items`, which is 100 at most, and a `next` to pass as `after`.

## Advice
- **To undo a slip** into or out of `won`, send the old stage the same day with no `close_on`, and the deal gets its closing date back. On a later day, send the date too.
- **Correct a mistyped stage the same day.** If it's corrected to an earlier open stage, it then stays out of the win rates. Otherwise it counts.
- **Update overdue deals.** Until someone does, each stays in its closing date's quarter, even once that has ended.
- **To import history,** a director sends a past `effective_on`, which nobody else may do. It alters the reports about those days. Include the open stages, because a deal that's entered as already won or lost teaches the service nothing.
- **To see what a team had done with a deal before it left,** end the report the day before the handover. Otherwise those changes are listed as the new team's.

## Settings and limits
| Setting | Meaning |
|-|-|
| `ADMIN_TOKEN` | The first director's token, of 16 bytes or more. Only changing this setting revokes it |
| `DATABASE_URL` | The Postgres database. The server creates its tables |
| `HOST`, `PORT` | Where it listens, which is 127.0.0.1:8080 by default |
| `HOSTS` | The names that it answers to, when it's deployed |
| `MIN_FINISHED_DEALS` | How many finished deals a team needs at a stage to get its own win rate. The default is 10 |
| `SQL_POOL` | The database connections. Keep it at its default of 16 or above, so that reports leave some free |

- There's one currency. A deal's amount is a JSON number from 0 to 10,000,000,000 with up to two decimal places, and a name has up to 200 characters.
- The service is meant for up to 100,000 deals. At that size a report takes one to three seconds and about 300 MB, and more versions take longer. A report is stopped at 30 seconds, and fails if a total is too large to hold, which takes over nine million of the largest deals.
- Each copy of the server runs four reports at once, and at most two for one account. Another waits up to 20 seconds, and then gets 503 with `Retry-After`.
- The pipeline changes report isn't paged, and a reply holds its memory until it's read. With 50,000 deals, 60 unread replies took 1.4 GB, and 2,000 took 3.4 GB.
- Nothing can be deleted, and there's no limit on what one person may store. So a runaway client would slow everyone's reports for good.
- To upgrade from a build without handovers, stop its copies first, since they can't save a deal once the tables have changed. The upgrade takes about 15 seconds with 800,000 versions, and the old build can't be started again.

## What's proved, and what's only tested
**The calculations are proved,** for any deals and counts that they're given:
- Both changes reports add up to the cent, and `rounding` hides no real change.
- Each deal gets exactly the lines and amounts that NOTES.md gives it. In the forecast changes report, that's proved team by team, along with the rate changes.
- Win rates count only finished deals, and a team's own are used exactly when it has enough.
- A team's forecast is its won deals plus its weighted open ones. It's never below what's won, or above that plus the pipeline, and other teams' amounts make no difference to it.
- A team's lines for a deal that left don't depend on who has it now, or on its new name or terms. Its win or loss can still move the company's rates.
- A stage that's changed and put straight back the same day leaves the deal's stage, amount and closing date as they were. Finding the earlier change is only tested.

**The database checks on every write** that no version is changed or deleted, that a finished deal keeps its owner, and that only a director hands over a deal that was ever won.

**Everything around the calculations is only tested:**
- The SQL, the JSON and the routes are tested by example, and the reports also against a plain model, on generated histories. That covers finding each deal's state and team on a day, counting deals for the win rates, and putting the teams' lines and totals together. A deal that was left out or put in the wrong team would make a report wrong, though it still added up.
- Tests try who can reach what, who may hand a deal over, and that an ended token stops working. They also compare one team's replies byte for byte while another's secrets differ, but not how long the replies take.
- Tests check that every change is kept through races, failures and retries, that a change leaves earlier days' reports alone, and that deals can be saved while 200 reports are stalled.

To check all of it, run `stet prove --thorough` and `stet test --thorough --scripts`. The scripts try 50,000 deals, and slow/largest_company.sh tries 100,000.
