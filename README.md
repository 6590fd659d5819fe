# Walkover Cattle Weights

An HTTP service for one cattle station. Platforms by the troughs post ear tags and weights, and stock workers post paddock moves. It rejects spoiled weights by each animal's own trend, and shows growth curves, daily gain by paddock, likely sale dates and animals overdue at water. NOTES.md has the open questions and the finer rules.

## Running it

    stet build
    MANAGER_TOKENS=meg:change-this-long-token tmp/main

| Setting | Meaning | Default |
|-|-|-|
| `MANAGER_TOKENS`, `WORKER_TOKENS` | `name:token` pairs with commas between. Use random tokens of 16 bytes or more | Managers are required |
| `UTC_OFFSET_MINUTES` | The station's time zone, for dates, such as 600 in Queensland | 0 |
| `OVERDUE_HOURS` | How long an animal may go without water | 48 |
| `HOST`, `PORT`, `DATA` | Where it listens, and its data folder | 127.0.0.1, 8080, data |
| `HOSTS` | The names that it's called by. It speaks plain HTTP, so put TLS in front of it | |

In another shell:

    as() { curl -s -H "Authorization: Bearer $1" "127.0.0.1:8080$2" "${@:3}"; echo; }
    MEG=change-this-long-token
    as $MEG /paddocks --json '{"name": "north"}'
    KEY=$(as $MEG /platforms --json '{"name": "North bore", "paddock": "north", "since": "2027-01-01T00:00:00Z"}' |
      sed 's/.*"key":"\([^"]*\)".*/\1/')
    as $KEY /reports --json '{"from": "2027-01-01T00:00:00Z", "to": "2027-01-07T00:00:00Z", "crossings": [
      {"tag": "982 001", "at": "2027-01-01T06:00:00Z", "kg": 300},
      {"tag": "982 001", "at": "2027-01-02T06:00:00Z", "kg": 301},
      {"tag": "982 001", "at": "2027-01-03T06:00:00Z", "kg": 587.5},
      {"tag": "982 001", "at": "2027-01-04T06:00:00Z", "kg": 303}]}'
    as $MEG '/animals/982001/curve?from=2027-01-01'   # 587.5 is too_heavy
    as $MEG '/gain?days=2&to=2027-01-04'              # 1.00 kg a day
    as $MEG '/sale-dates?sale_kg=450'                 # too_few_weights, so far
    as $MEG /overdue                                  # it stayed away after the 4th
    as $MEG /moves --json '{"tags": ["982 001"], "left": "sold"}'

## Routes
Callers send a bearer token, and a manager may do all that a worker may. Times are RFC 3339, and `?` marks what may be left out. A write may have an `idempotency-key` header. Errors have an `error` code and a `message`.

| Route | For | What it does |
|-|-|-|
| `POST /paddocks` `{name}` | Manager | Adds a paddock. A name has lower-case letters, digits and hyphens |
| `POST /platforms` `{name, paddock, since?}` | Manager | Puts a platform in service, and shows its `key` once |
| `POST /platforms/:id/retire` | Manager | Ends its service and its key. To cart one elsewhere, retire it and add it again |
| `POST /reports` `{from, to, crossings: [{tag?, at, kg?}]}` | Platform | Reports up to 5,000 crossings (see below) |
| `POST /moves` `{tags or from, to or left, at?}` | Worker | Moves up to 10,000 `tags`, or all in the paddock `from`, `to` a paddock. Or they've `left`, as `sold` or `died`. The reply's `new_tags` shows up a mistyped tag |
| `DELETE /moves/:id` | Worker | Undoes a mistaken move |
| `GET /paddocks`, `GET /platforms` | Worker | Lists them, with how far each platform has reported |
| `GET /animals` `paddock? cursor? limit?` | Worker | The animals on the station. Pass `next` as the following `cursor` |
| `GET /animals/:tag` | Worker | Its paddock, last sighting and moves |
| `GET /animals/:tag/curve` `from? to?` | Worker | Each day's weight and trend, and each reading's verdict. It's the last 90 days by default |
| `GET /overdue` | Worker | `overdue` animals were watched for and didn't come. `unknown` ones are as long unseen, but a platform wasn't watching, so check on those too |
| `GET /gain` `days? to?` | Manager | Daily gain by paddock and for the herd. It compares the `days` (7, up to 90) that end on `to` (today) with those before |
| `GET /sale-dates` `sale_kg paddock? cursor? limit?` | Manager | Each animal is `ready`, `on_track` with a `likely_date`, `not_gaining`, `too_slow` or has `too_few_weights` |
| `GET /healthz` | Anyone | Whether it's up |

**A report says that the platform watched without a break from `from` to `to`, and that these are all the crossings.** So a platform should report regularly, even with no crossings, and begin each report exactly where the last one ended, unless it was switched off. After losing its link, it sends the backlog in any order. Repeats are harmless.

## How sure it is
**Proved**
- An animal that was weighed in only one period changes nothing in a gain, and one weighed in both is counted. An animal whose weight never fell adds no loss. Choosing a period's and a paddock's weights, and the size of the gain, are only tested.
- An animal is overdue exactly when it went unseen for the whole limit at a stretch, while every platform where it may have been was watching. So one that drinks at least that often is never overdue, whatever the outages. Any other animal unseen for that long is `unknown`. Working out where it may have been, since when, and what each platform watched is only tested.
- A weight is accepted exactly when it's within 6% of the day's trend, and the weight shown for a day is never further off than that. Finding the trend is only tested.
- A likely date is the first day, from today on, when the animal's growth line is at sale weight. Fitting the line is only tested.

**Checked on every change to the data:** each crossing counts as a sighting, whatever its weight. No crossing is changed or removed, and no last sighting is turned back.

**Only tested:** the filter, on simulated cattle and never yet on real ones; following moves; who may call each route; and that acknowledged reports survive crashes, power cuts and retries. test/station.stet runs a simulated station through the built server. With 10,000 head and 4.2 million crossings, it used about 140 MB of memory and 230 MB of disk, and gain over 14 days took 1.5 seconds.
