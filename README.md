# Walkover Cattle Weights

This is an HTTP service for one cattle station, where the animals weigh themselves by walking over a platform on their way to water. The platforms post ear tags and weights, and stock workers post paddock moves. The service rejects spoiled weights by each animal's own trend. It shows the manager growth curves, daily gain by paddock, likely sale dates and the animals that are overdue at water.

## From weights to a sale date
Build the server and start it.

    stet build
    MANAGER_TOKENS=meg:change-this-long-token tmp/main

Then run this in another shell, on a server that has no data yet. It needs bash, curl and GNU date. It adds a paddock and a platform, and reports 20 days of a steer that gains 1 kg a day. On one of those days a second animal stood on the platform with it.

```bash
as() { curl -s -H "Authorization: Bearer $1" "127.0.0.1:${PORT:-8080}$2" "${@:3}"; echo; }
post() { as "$1" "$2" -H 'Content-Type: application/json' -d "$3"; }
ago() { date -u -d "$1 days ago" +'"%FT%TZ"'; }
MEG=change-this-long-token

post $MEG /paddocks '{"name": "north"}'
KEY=$(post $MEG /platforms '{"name": "North bore", "paddock": "north"}' |
  sed 's/.*"key":"\([^"]*\)".*/\1/')

CROSSINGS=
for days in {20..1}; do
  kg=$((days == 10 ? 790 : 420 - days))
  CROSSINGS+=',{"tag": "982 001", "at": '$(ago $days)', "kg": '$kg'}'
done
post "$KEY" /reports '{"from": '$(ago 21)', "to": '$(ago 0)', "crossings": ['"${CROSSINGS#,}"']}'

as $MEG /animals/982001/curve        # The weight of 790 kg is too_heavy.
as $MEG /gain                        # The herd gains 1.00 kg a day.
as $MEG '/sale-dates?sale_kg=450'    # The steer is on_track for 30 days from today.
as $MEG /overdue                     # It drank yesterday, so both lists are empty.
```

| Setting | What it gives | Default |
|-|-|-|
| `MANAGER_TOKENS`, `WORKER_TOKENS` | `name:token` pairs, with commas between. Use random tokens of 16 bytes or more | A manager is required |
| `UTC_OFFSET_MINUTES` | The station's time zone, such as 600 in Queensland | 0 |
| `OVERDUE_HOURS` | How long an animal may go without water. Lower it in summer | 48 |
| `HOST`, `PORT`, `DATA` | Where it listens, and its data folder | 127.0.0.1, 8080, data |
| `HOSTS` | The names that it's called by. It speaks plain HTTP, so put TLS in front of it | |

## Routes
Callers send a bearer token, and a manager may do all that a worker may. Times are RFC 3339, and `?` marks what may be left out. A write may have an `idempotency-key` header. Errors have an `error` code and a `message`. NOTES.md has the finer rules.

| Route | For | What it does |
|-|-|-|
| `POST /paddocks` `{name}` | Manager | Adds a paddock, named in lower-case letters, digits and hyphens |
| `POST /platforms` `{name, paddock, since?}` | Manager | Puts a platform in service, and shows its `key` once |
| `POST /platforms/:id/retire` | Manager | Ends its service and its key for good |
| `POST /platforms/:id/discard` `{from, to}` | Manager | Throws out its readings in that time, ends included, even if it's retired |
| `DELETE /discards/:id` | Manager | Undoes a discard |
| `POST /reports` `{from, to, crossings: [{tag?, at, kg?}]}` | Platform | Reports up to 5,000 crossings in that platform's paddock |
| `POST /moves` `{tags or from, to or left, at?}` | Worker | Moves up to 10,000 `tags`, or all in the paddock `from`, `to` a paddock, or says that they've `left` as `sold` or `died`. The reply has the `head` taken, and any `new_tags`, which may be mistyped |
| `DELETE /moves/:id` | Worker | Undoes a move |
| `GET /paddocks`, `GET /platforms` | Worker | Lists them, with each platform's `id`, `discards` and how far it has reported |
| `GET /animals` `paddock? cursor? limit?` | Worker | Lists the herd. Pass `next` as the following `cursor` |
| `GET /animals/:tag` | Worker | Shows its paddock, last sighting and moves |
| `GET /animals/:tag/curve` `from? to?` | Worker | Shows each day's weight and trend, and each reading's verdict, for 90 days by default |
| `GET /overdue` | Worker | Lists the animals that haven't been seen at water |
| `GET /gain` `days? to?` | Manager | Compares the `days` (7, up to 90) that end on `to` (today) with those before, by paddock and for the herd |
| `GET /grazings` `from? to? paddock?` | Manager | Shows each paddock's grazings, for the last 90 days by default and up to 366 |
| `GET /sale-dates` `sale_kg paddock? cursor? limit?` | Manager | Says whether each animal is `ready`, `on_track` with a `likely_date`, `not_gaining`, `too_slow` or has `too_few_weights` |
| `GET /healthz` | Anyone | Says whether the server is up |

## Using it
**A report says that the platform watched without a break from `from` to `to`, and that these are all the crossings,** including those with no readable tag. Any other time counts as offline, so a platform should report even when nothing crossed. A backlog may come in any order, and repeats are harmless.

**The books say where each animal is,** going by its first sighting and the posted moves. Moves count in order of `at`, however late they're posted.

**Check on both lists of GET /overdue.** An `overdue` animal was watched for and didn't come. An `unknown` one is as long unseen, but a platform was offline or its tag reader was dead. A beast that was posted as sold or dead, but crossed 24 hours or more afterwards, is also `unknown` once it stops drinking. Move it back by its tag, or post it as sold again at the time that it really went.

**A weight is spoiled if it's more than 6% from the animal's trend.** A sale date follows a straight line through the last 42 days of good weights. Gains and sale dates leave out an animal's first 24 hours in a paddock, when it's empty from the move, so a mob that's moved daily may have neither.

**If a scale was faulty, throw out its readings.** The sign is a whole mob that steps up or down together. Post a discard from when the scale was last right until it was mended, and take a little more if you're unsure, since you can undo it. A discard can't reach into the future, so post another now and then while the fault lasts.

**Compare paddocks with GET /grazings,** since GET /gain shows little when mobs are rotated. A grazing is an unbroken time when a paddock is stocked. It has the `head` that were there, their `head_days`, their gain in `kg_per_day`, and the `head_weighed` that the gain rests on. Gain is measured over spells, each of which is one animal's stay, cut wherever it crossed another paddock's platform. The `margin` is how far out the gain may be by chance. It doesn't cover what shifts a whole mob, such as rain or a drifting scale.

**To cart a platform elsewhere,** send its backlog, retire it and add it again. Under the new key a backlog would count for the new paddock, so send one that's left over from a stand-in platform that you add in the old paddock and then retire.

## Known limits
These can mislead you about water.
- A platform that leaves even a second between its daily reports never shows an animal as `overdue`, only as `unknown`. Begin each report exactly where the last one ended.
- A report whose `from` is too early turns an outage into watched time for good, and can make drinking cattle `overdue`. Check the platform's clock, and look for those animals before you act.
- A faulty tag reader can do the same, if it sends a false tag, still reads the odd tag, or has under ten untagged crossings. If a whole mob is `overdue`, check the reader.
- So can a trough that the service doesn't know an animal uses, as when it gets through a fence unseen to one that's offline. Look next door, give a new platform the `since` when cattle began to drink there, and add a replacement before you retire one.
- A reader that's found to have been dead can move an animal from `overdue` to `unknown`, and a run of untagged calves can keep it there. Don't take that to mean that it drank.
- One odd crossing gets its whole report refused, such as a `tag` that's a number or isn't UTF-8, or an extra field. Have the platform keep a refused report, and send it again once it's mended.

These can mislead you about the books.
- Two mobs can't swap paddocks directly, since the second move takes both. Move one to a spare paddock such as a lane, then the other, and then the first on. All three moves may have the same `at`.
- A tag that's misread once becomes an animal. Post it as `died` at the time of that crossing, which takes it off the lists and out of the head days.
- A crossing that's dated far too early can put a live animal in an old sale, and a report can't be undone. Move the animal back by its tag.
- A tag is one animal for life, so a reused one gives the new animal the old one's weights, and can make it `ready`. Always use a new tag.

These can mislead you about weights.
- Spoiled weights that agree and outnumber the good ones are believed, so a cow that mostly crosses with her calf can be `ready`. Look at its curve, or weigh it in the yards, before you sell.
- A run of spoiled weights can hide in gut fill, or creep up like growth. With gut fill of up to 3%, simulated cattle had 0.9% of a five-day run accepted if it was 12% out, but 41% if it was 8% out (src/trend.tests has more). Throw out the readings of a scale that you know was faulty.
- A discard covers only one platform's `id`. Post it again for a stand-in that sends the backlog, or for a faulty scale that was carted and added again.
- A thrown-out crossing in another paddock still cuts a spell, which can change a grazing's gain. If one looks odd, compare it with the animals' curves.
- GET /gain credits the paddock that the books give, even with weights from another's platform. Post a move for a stray, or use GET /grazings.
- A move between two scales that differ looks like herd gain. So does a muster that wasn't posted, or filling up that takes over 24 hours. Check the scales against each other, post every move, and compare with GET /grazings.
- An animal that has lately lost weight can be `ready` though it's under sale weight, since `kg` is its line's height. Check the end of its curve.
- In GET /sale-dates, `kg` and `kg_per_day` can be one out in their last digit, so don't rely on that digit.

## What is proved, and what is only tested
The numbers are those of the rules in NOTES.md. Each proof is about one step, and takes what it's given as right. So reading a request, gathering an animal's crossings and moves, handing them from step to step and writing the reply are always only tested. The proofs also take the store's word for how its tables work.

1. **Turnover isn't gain.** It's proved that gains and sale dates use no weight from the first 24 hours of a stay. An animal is proved to count in a gain exactly when it has other accepted weights in both periods, from one unbroken stay if the gain is a paddock's, and to add no loss if its weights never fall. Finding the stays and the periods, and the size of the gain, are only tested.
2. **A rejected weight is a sighting.** It's proved that every crossing with a readable tag is saved as a sighting, and that a last sighting never goes back in time. Reading tags, and that no `kg` gets a report refused, are only tested.
3. **Offline isn't overdue.** It's proved that an animal is `overdue` only if, for the whole limit at a stretch, no platform was offline in any paddock where it may have been. Each of those had a platform, unless only a missed muster could have left it there. The proof assumes that it gets through a fence only to a trough where it's seen, or back again. Recording a report's time and noticing a dead tag reader are only tested.
4. **The unseen are always listed.** It's proved that an animal that the books have on the station is `overdue` or `unknown` exactly when it has been unseen for the limit, and is `overdue` if all the paddocks that were looked up for it were watched that long. Working out how long it has been unseen, that nothing needless keeps it `unknown`, and all about a beast that missed the truck are only tested.
5. **Spoiled weights go nowhere.** It's proved that a weight is accepted exactly when it's within 6% of its day's trend, and that a day's weight is the mean of just the accepted ones. Finding the trend is only tested, on simulated cattle and never yet on real ones. In those tests, a single weight 13% outside all the others is never accepted from an animal that seldom crosses. The exception is a weight near a steady line that has weights on seven days, as when a calf grew while it was away.
6. **Reports are kept.** It's proved that no route can change or remove a saved crossing. That the right weight is saved, that reports survive crashes and power cuts, and that order and repeats make no difference are only tested.
7. **Only our own may call.** This is only tested, as is that no key is logged or saved.
8. **A paddock's move takes who is there.** It's proved that a saved move takes an animal exactly when it lists its tag, or is of the paddock where the books then have it, and that the animal is wherever its last move or else its first sighting left it. Saving and undoing moves, their `head`, and that their order of arrival makes no difference are only tested.
9. **Each moment is in one grazing.** It's proved that an animal's stays never overlap, that a paddock's grazings cover exactly its stays, and that each stay's time is added once. That a stay has a grazing is checked on every call. That the stays leave no gap, cutting them to your dates, `head` and `rest_days` are only tested.
10. **A grazing's gain is an animal's own.** It's proved that no spell spans a sighting elsewhere, or a move out that wasn't corrected at once, and that the spells cover the rest of the stay after its first 24 hours. Measuring the spells, and the size of the gain and its margin, are only tested.
11. **A thrown-out weight has no effect.** It's proved that the step that leaves out discarded readings drops them all and no others, and that saving or undoing a discard changes only that discard. That every answer goes through that step, and that discards survive crashes, are only tested.

It's also proved that a likely date is the first day, from today on, when the animal's growth line is at sale weight. Fitting that line is only tested.

Some rules are checked on every change to the data, and not proved. Paddocks and platforms are never removed, a platform stays in its paddock, a discard doesn't end before it begins, and discards and moves name only known platforms, animals and paddocks.

Restoring a backup and setting the server's clock back have never been tried. `stet prove` checks the proofs, and `stet test --scripts` runs the tests, including the example above.

## Size and upgrades
With 10,000 head and 4.2 million crossings, the server used about 200 MB of memory and 470 MB of disk. Gain over 90 days takes 6 to 11 seconds for such a herd, and a year's grazings take 10 to 16. GET /overdue takes under two seconds with 300 head unseen for a year, and up to 40 if the whole herd is unseen for years. Reports come first, so these take several times as long during a backlog, and each gives up after two minutes. slow/largest_herd.sh runs a herd of that size on one core.

A move `from` a paddock is refused as `over_cpu` if it takes over two seconds, which needs millions of animals on the books, counting those sold. A move by tags still works then.

Take a backup before you upgrade, since an older build may not start on the data afterwards. The first start on old data may take some seconds, and up to three times the disk. Builds that didn't notice dead tag readers saved no untagged crossings, so those count only if they're sent again.
