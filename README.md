# Walkover Cattle Weights

An HTTP service for one cattle station. Platforms by the troughs post ear tags and weights, and stock workers post paddock moves. It rejects spoiled weights by each animal's own trend, and shows growth curves, daily gain by paddock and by grazing, likely sale dates and animals overdue at water. NOTES.md has the finer rules and their limits.

## Running it

    stet build
    MANAGER_TOKENS=meg:change-this-long-token tmp/main

| Setting | Meaning | Default |
|-|-|-|
| `MANAGER_TOKENS`, `WORKER_TOKENS` | `name:token` pairs with commas between. Use random tokens of 16 bytes or more | Managers are required |
| `UTC_OFFSET_MINUTES` | The station's time zone, for dates, such as 600 in Queensland | 0 |
| `OVERDUE_HOURS` | How long an animal may go without water | 48 |
| `HOST`, `PORT`, `DATA` | Where it listens, and its data folder | 127.0.0.1, 8080, data |
| `HOSTS` | The names that it's called by. It speaks plain HTTP, so put TLS in front of it | |

In another shell:

    as() { curl -s -H "Authorization: Bearer $1" "127.0.0.1:8080$2" "${@:3}"; echo; }
    MEG=change-this-long-token
    as $MEG /paddocks --json '{"name": "north"}'
    KEY=$(as $MEG /platforms --json '{"name": "North bore", "paddock": "north", "since": "2027-01-01T00:00:00Z"}' |
      sed 's/.*"key":"\([^"]*\)".*/\1/')
    as $KEY /reports --json '{"from": "2027-01-01T00:00:00Z", "to": "2027-01-07T00:00:00Z", "crossings": [
      {"tag": "982 001", "at": "2027-01-01T06:00:00Z", "kg": 300},
      {"tag": "982 001", "at": "2027-01-02T06:00:00Z", "kg": 301},
      {"tag": "982 001", "at": "2027-01-03T06:00:00Z", "kg": 587.5},
      {"tag": "982 001", "at": "2027-01-04T06:00:00Z", "kg": 303}]}'
    as $MEG '/animals/982001/curve?from=2027-01-01'   # 587.5 is too_heavy
    as $MEG '/gain?days=2&to=2027-01-04'              # 1.00 kg a day
    as $MEG '/sale-dates?sale_kg=450'                 # too_few_weights, so far
    as $MEG /overdue                                  # it stayed away after the 4th
    as $MEG /moves --json '{"tags": ["982 001"], "left": "sold"}'

The first start on data from a build that saved each mob's animals converts its moves, which takes about 6 seconds for a year of 10,000 head. Take a backup first, since that build won't start on the data afterwards. The same goes for data from a build that didn't notice dead tag readers. Its crossings are indexed by platform, which takes about 6 seconds for 4 million, and up to three times the disk.

## Routes
Callers send a bearer token, and a manager may do all that a worker may. Times are RFC 3339, and `?` marks what may be left out. A write may have an `idempotency-key` header. Errors have an `error` code and a `message`.

| Route | For | What it does |
|-|-|-|
| `POST /paddocks` `{name}` | Manager | Adds a paddock. A name has lower-case letters, digits and hyphens |
| `POST /platforms` `{name, paddock, since?}` | Manager | Puts a platform in service, and shows its `key` once. If cattle already drink there, give `since` |
| `POST /platforms/:id/retire` | Manager | Ends its service and its key. To cart one elsewhere, retire it and add it again. **Send its backlog first,** or else send that with the key of a platform that you add in the old paddock and then retire. Under the new key, it would count for the new paddock |
| `POST /platforms/:id/discard` `{from, to}` | Manager | Throws out its readings from `from` to `to`, both included, even if it's retired (see below). The reply has the discard's `id` |
| `DELETE /discards/:id` | Manager | Undoes a discard |
| `POST /reports` `{from, to, crossings: [{tag?, at, kg?}]}` | Platform | Reports up to 5,000 crossings (see below). A `kg` may be in quotes, and a garbled one is a sighting with no weight |
| `POST /moves` `{tags or from, to or left, at?}` | Worker | Moves up to 10,000 `tags`, or all in the paddock `from`, `to` a paddock. Or they've `left`, as `sold` or `died`. Moves count in order of `at`, however late they're posted. The reply's `head` is how many it took as the books then stood, and `new_tags` shows up a mistyped tag |
| `DELETE /moves/:id` | Worker | Undoes a mistaken move |
| `GET /paddocks`, `GET /platforms` | Worker | Lists them, with how far each platform has reported, and its `discards` |
| `GET /animals` `paddock? cursor? limit?` | Worker | The animals on the station. Pass `next` as the following `cursor` |
| `GET /animals/:tag` | Worker | Its paddock, its last sighting and the moves that take it |
| `GET /animals/:tag/curve` `from? to?` | Worker | Each day's weight and trend, and each reading's verdict. It's the last 90 days by default |
| `GET /overdue` | Worker | `overdue` animals were watched for and didn't come. `unknown` ones are as long unseen, but a platform wasn't watching, or they had supposedly left (see below), so check on those too |
| `GET /gain` `days? to?` | Manager | Daily gain by paddock and for the herd. It compares the `days` (7, up to 90) that end on `to` (today) with those before |
| `GET /grazings` `from? to? paddock?` | Manager | Each paddock's grazings, with how hard it was grazed, how long it rested and what the cattle gained (see below). It covers up to 366 days, and by default the 90 that end today |
| `GET /sale-dates` `sale_kg paddock? cursor? limit?` | Manager | Each animal is `ready`, `on_track` with a `likely_date`, `not_gaining`, `too_slow` or has `too_few_weights` |
| `GET /healthz` | Anyone | Whether it's up |

**A report says that the platform watched without a break from `from` to `to`, and that these are all the crossings.** So a platform should report regularly, even with no crossings, and begin each report exactly where the last one ended, unless it was switched off. After losing its link, it sends the backlog in any order. Repeats are harmless.

**A platform whose tag reader is dead counts as offline,** from the first to the last of ten or more crossings without a readable tag, if it read no tag in that time. So it should report those crossings too. No such rule can be sure: a very small mob may still be `overdue`, and a run of untagged calves may keep a thirsty animal `unknown`.

## When a beast misses the truck
If an animal was posted as sold or dead, but crosses a platform 24 hours or more after that, GET /overdue still watches it. Once it has been unseen for the limit it's `unknown`, and never `overdue`, under the paddock where it was last seen. Sightings within those 24 hours are ignored, since sale times are rough. The books still have it as gone, so it's not in GET /animals.

**A move by its tag settles it.** If it's still there, move it back to its paddock. If it went on a later truck, post it as sold at that time. A crossing with a wrong date can put a live animal in an old sale, and the same move mends that.

## Runs of spoiled weights
A weight is spoiled if it's more than 6% from the animal's trend, even if several come in a row. Good weights have to outnumber them within 14 days either side. So for an animal that crosses daily, a run may last a week at the end of its record, or two weeks in the middle.

**With noisy weights no rule can be sure.** Nearly all of a run is caught if it's out by at least 6% plus twice the swing in gut fill, and a smaller one often isn't. These figures are from 400 simulated cattle for each row, which gained -0.5 to 1.5 kg a day. Each had one run, too heavy or too light, in the middle of its record or at the end. They crossed daily, and the run lasted five days, unless the row says otherwise.

| Gut fill varies by up to | The run is out by | Its weights that were accepted | Good weights that weren't |
|-|-|-|-|
| 1% | 12% | None | None |
| 1% | 8% | 1.1% | None |
| 2% | 12% | 0.1% | None |
| 2% | 8% | **22%** | 0.1% |
| 3% | 15% | 0.1% | None |
| 3% | 12% | 0.9% | None |
| 3% | 12%, for seven days | 2.8% | 0.1% |
| 3% | 12%, crossing twice a day | 0.5% | 0.1% |
| 3% | 12%, crossing every third day | 1.9% | 0.4% |
| 3% | 8% | **41%** | 0.2% |
| 5% | 12% | **20%** | 4.1% |
| 5% | There's no run | | 2.3% |

A run that creeps up with no step can't be told from growth, unless the good weights are very steady. If you know that a scale was faulty, throw out its readings.

## When a scale was faulty
A muddy scale can read 12 kg high. That's within 6%, so its weights are accepted, and they look like gain. The sign is a whole mob that steps up or down together on one platform, and steps back once it's cleaned or mended. You needn't do anything about the odd spoiled weight.

Mend the scale, find the platform's `id` in GET /platforms, and throw out the time from when it was last known to be right until it was mended:

    as $MEG /platforms/$PLATFORM/discard --json '{"from": "2027-01-02T00:00:00+10:00", "to": "2027-01-04T09:30:00+10:00"}'
    as $MEG /platforms                      # lists each platform's discards
    as $MEG /discards/$DISCARD -X DELETE    # undoes one

Those readings vanish from the curves at once. Trends, verdicts, gains and sale dates are worked out from the weights that remain, including other platforms' in the same paddock.

- **If you're unsure of the dates, take a little more.** Nothing is erased, so you can undo it and post another. Discards may overlap, and a reading comes back once none covers it.
- **With few weights left,** they may be `unconfirmed`, and a sale date may be `too_few_weights` until more come in.
- **It covers reports that come later,** such as a backlog from that time. But neither time may be over five minutes ahead, or before 2001. So while the scale is still faulty, post another now and then.
- **A platform that was carted elsewhere has a new `id`.** If the fault went with it, post a discard for each.
- **The animals still count as seen.** The overdue lists and the books don't change, and a crossing in another paddock still cuts a spell.

A build from before discards refuses data that has one.

## After a muster or a purchase
Cattle are empty after a move, and filling up again would look like gain. So GET /gain, GET /grazings and GET /sale-dates leave out the first 24 hours of each stay in a paddock, including one that begins with a first sighting. Curves still show those weights. **A mob that's moved daily may have no gain or sale date,** since none of its weights are left.

## Comparing paddocks
GET /gain credits a paddock only with animals that stayed in it from one period into the next, so it shows little when mobs are rotated. Use GET /grazings for that.

A **grazing** is an unbroken time when the books have at least one animal in the paddock. Each that has some time within your dates is listed, with its true `start` and `end`. `end` is null while it goes on. `rest_days` is how long the paddock had been empty before it, or null for its first. Late and undone moves, and late reports, correct all of it.

Gain comes from **spells.** A spell is one animal's unbroken stay in the paddock, less its first 24 hours, when it's empty after the muster. If the animal crosses another paddock's platform, that cuts the spell in two. The days within your dates on which it has an accepted weight are split into an earlier and a later half, leaving out a middle one. The spell's change and days are the differences between those halves' mean weights and mean dates. So it counts only if it has weights on two days or more.

Each grazing has five figures, and so does the paddock. They cover only the time within your dates that has passed. A paddock's come from all its animals and spells together, so they aren't the average of its grazings'.

| Figure | What it tells you |
|-|-|
| `head` | How many different animals were there, including those since sold |
| `head_days` | How hard it was grazed. It's all their time there, weighed or not, so 100 head for a week is 700 |
| `head_weighed` | How many of them have a spell that counts. If that's few, the gain may not speak for the mob |
| `kg_per_day` | How well they grew. It's the spells' total change over their total days, or null with none |
| `margin` | How far out that may be by chance, going by how much the spells disagree. 0.80 with a margin of 0.10 means about 0.70 to 0.90, so it may be no better than another paddock's 0.75. It's null with under ten spells |

- **Very short grazings show no gain.** After the first 24 hours, an animal still has to be weighed on two different dates. A grazing of three or four days has a gain, but a rough one.
- **Paddocks without a platform show no gain,** though they have their head days and rests.
- **`margin` doesn't cover what shifts a whole mob's weights,** such as rain on their coats, a hot day's drinking, mud on the platform or a scale that drifts. Nor does it allow for paddocks that were grazed in different seasons, or by different classes of stock.

A year of 10,000 head that cross daily and are moved weekly takes **10 to 16 seconds,** or about 2 for a paddock that a tenth of them graze. Reports are still taken meanwhile, and come first. On one core, with 25,000 crossings arriving each second, two such requests at once took 30 to 55 seconds, and no report took over a quarter of a second. It gives up after two minutes, as two at once did when reports kept that core busy without a pause. Five years of daily moves add about 5 seconds. The reply goes by the books and the discards as they stood when you asked, but may use weights that arrive while it's worked out.

## What is proved, and what is only tested
The numbers are those of the rules in NOTES.md. Each proof is about one step, and takes what it's given as right. So reading a request, gathering an animal's crossings and moves, handing them from step to step and writing the reply are always only tested. The proofs also take the store's word for how its tables work.

1. **Turnover isn't gain.** It's proved that an animal counts in a gain exactly when it has an accepted weight in both periods, from one unbroken stay if the gain is a paddock's, and that one whose weights never fall adds no loss. It's also proved that no weight from the first 24 hours of a stay is used, for a sale date either. Finding the stays and the periods, and the size of the gain, are only tested.
2. **A rejected weight is a sighting.** It's proved that every crossing with a readable tag is saved as a sighting, and that a last sighting never goes back in time. Reading tags, and that no `kg` gets a report refused, are only tested.
3. **Offline isn't overdue.** It's proved that an animal is `overdue` only if, for the whole limit at a stretch, no platform was offline in any paddock where it may have been. Each of those had a platform, unless only a missed muster could have left it there. The proof assumes that it gets through a fence only to a trough where it's seen, or back again. Recording a report's time and noticing a dead tag reader are only tested.
4. **The unseen are always listed.** It's proved that an animal on the books is `overdue` or `unknown` exactly when it has been unseen for the limit, and is `overdue` if all the paddocks that were looked up for it were watched that long. Working out how long it has been unseen, that nothing needless keeps it `unknown`, and all about a beast that missed the truck are only tested.
5. **Spoiled weights go nowhere.** It's proved that a weight is accepted exactly when it's within 6% of its day's trend, and that a day's weight is the mean of just the accepted ones. Finding the trend is only tested, on simulated cattle and never yet on real ones. In those tests, a single weight 13% outside all the others is never accepted from an animal that seldom crosses. The exception is a weight near a steady line that has weights on seven days, as when a calf grew while it was away.
6. **Reports are kept.** It's proved that no route can change or remove a saved crossing. That the right weight is saved, that reports survive crashes and power cuts, and that order and repeats make no difference are only tested.
7. **Only our own may call.** This is only tested, as is that no key is logged or saved.
8. **A paddock's move takes who is there.** It's proved that a saved move takes an animal exactly when it lists its tag, or is of the paddock where the books then have it, and that the animal is wherever its last move or else its first sighting left it. Saving and undoing moves, their `head`, and that their order of arrival makes no difference are only tested.
9. **Each moment is in one grazing.** It's proved that an animal's stays never overlap, that a paddock's grazings cover exactly its stays, and that each stay's time is added once. That a stay has a grazing is checked on every call. That the stays leave no gap, cutting them to your dates, `head` and `rest_days` are only tested.
10. **A grazing's gain is an animal's own.** It's proved that no spell spans a sighting elsewhere, or a move out that wasn't corrected at once, and that the spells cover the rest of the stay after its first 24 hours. Measuring the spells, and the size of the gain and its margin, are only tested.
11. **A thrown-out weight has no effect.** It's proved that the step that leaves out discarded readings drops them all and no others, and that saving or undoing a discard changes only that discard. That every answer goes through that step, and that discards survive crashes, are only tested.

It's also proved that a likely date is the first day, from today on, when the animal's growth line is at sale weight. Fitting that line is only tested.

Some rules are checked on every change to the data, and not proved. Paddocks and platforms are never removed, a platform stays in its paddock, a discard doesn't end before it begins, and discards and moves name only known platforms, animals and paddocks.

## Time and size
test/station.stet runs a simulated station through the built server, and slow/largest_herd.sh runs it with 10,000 head on one core. With 10,000 head and 4.2 million crossings, it used about 200 MB of memory and 470 MB of disk, over half of that held in reserve, and gain over 14 days took 1.2 seconds. With 10,000 head, reading the books for a list takes about 0.1 seconds after a year of weekly mob moves, and 2.5 after five years of daily ones.

With 10,000 head that cross four times a day, gain over 90 days takes about 6 seconds, or 11 if their weights are noisy and a fifth are spoiled. On one core that was taking 30,000 crossings a second, three such requests at once took about 25 seconds each, or 50 with those noisy weights. It gives up after two minutes. Like GET /grazings, it goes by the books and the discards as they stood when you asked, but may use weights that arrive while it's worked out.

With 1.8 million crossings, 20,000 discards on one platform made no difference that could be measured to gains, grazings or sale dates, and added 4 ms to a curve.

A move `from` a paddock takes 5 ms after those five years. It takes a step for each earlier mob move, and for each animal that was ever on the books, even if it was sold. With 800,000 animals that's 0.6 seconds, and past two seconds it's refused as `over_cpu`. A move by tags doesn't read the books.

GET /overdue takes longer the more animals are unseen, and the more moves and outages there were since. It gives up after two minutes. With 10,000 head in fifty mobs that are moved weekly, it took:

| Unseen | Platforms | Seconds |
|-|-|-|
| 300 head for a year | Always watching | 0.4 |
| 300 head for a year | Off each night | 1.5 |
| All for a year | Always watching | 6 |
| All for a year | Off each night while their paddock is empty | 13 |
| All for four months | Off each night | 18 |

With one mob that's moved daily, and all unseen for five years, it took 40 seconds.
