# Reviews

The four bugs below have since been mended. Of the gaps, an animal that's seen after its sale, or that a wrong clock put in an old one, is now `unknown` once it stops drinking. The owner has ruled that a thrown-out crossing still cuts a spell. The other gaps stand.

## 2027-01-07, at b5d951d
I read all the code, and tried the built server over HTTP. Day -1 is yesterday, and times are UTC. These all held up:
- Five kinds of caller on every route but /healthz, dates from year 0 to 9999, odd tags and weights, repeated idempotency keys, paging, and the largest reports and moves.
- 25 drawn stations in four time zones, with reports and discards that were shuffled and sent eight at once, each report twice, and then a kill. Each gave the answers of a twin that never had the thrown-out weights. Of six undos at once, just one got 204.
- 300 simulated cattle, including calves and ones that seldom cross, with a fifth of their weights spoiled by 15% or more. No spoiled weight was accepted.
- 10,000 head with 8.4 million crossings, and a lost tag that's read every five seconds for 60 days.
- A second server on the same data, which doesn't start. A journal that I cut in half opens with what's left, and only the store's log says so.

### Bugs
**1. In GET /gain, a move or a purchase looks like weight gained.** Cattle are empty after a muster, and filling up again is counted as growth.
- Input: 50 head weigh 300 kg on day -30, gain 0.6 kg a day, and cross daily at 12:00. They're moved from north to south at 08:00 on day -8. On that day alone they're 4% light, which is accepted. Ask for GET /gain with `to` on day -1.
- Right answer: about 0.60 for south and for the herd, as GET /grazings gives for south. Rule 1 says that moving or buying animals never looks like weight gained or lost.
- It gave **3.72** for south and **0.86** for the herd, with no warning. With the move on day -9, -10, -12 or -14, south had 1.99, 1.43, 1.01 or 0.85.
- Buying does it too. Ten head stay at 300 kg, and ten more arrive by tag at 08:00 on day -8, weighing 288 that noon and 300 ever after. The herd's gain was **1.09**, where nothing grew.
- The finer rules for gain in NOTES.md allow these answers, since only grazings leave out the first 24 hours. I went by rule 1.

**2. A long GET /gain can be cut off with a 503.** This is minor, since asking again worked.
- Input: 10,000 head that crossed four times a day for 210 days, and a server on one core that's taking a backlog at 60,000 crossings a second. Ask for `/gain?days=90`.
- Right answer: the gain, which otherwise came in 15 to 23 seconds. README.md allows 90 days, and the same failure was mended for GET /grazings.
- It gave 503 `unavailable` after 14 seconds, and the log said that the store had ended the read. That was one try in 20. It didn't happen in 30 more, with a lighter load or more cores.

### For the owner to decide
I tried each of these. They follow NOTES.md, but could hurt.
1. **A beast that misses the sale truck is no longer watched.** After its paddock was posted as sold, it crossed for four more days and then stopped. It was on neither list of GET /overdue, nor in GET /animals. Should a sighting after a sale be brought to your attention?
2. **A platform that leaves a second between its reports never shows an animal as `overdue`.** With daily reports from 00:00:00 to 23:59:59, one that was unseen for 228 hours was only `unknown`.
3. **A faulty tag reader can still make drinking cattle `overdue`.** It did when it sent a tag of all zeros for each animal, when it read just one tag a day among nine untagged crossings, and when there were under ten untagged crossings in all. An animal that goes unseen through a fence to an offline trough is `overdue` too.
4. **A thrown-out crossing can still change a grazing's gain,** which is the open question in NOTES.md. An animal in north weighed 300 for ten days and 310 for ten more. One crossing in south between them took north from 1.00 to 0.00, and throwing it out didn't bring that back.
5. **GET /gain credits a paddock with weights that were taken in another.** An animal that was on north's books, but crossed only in south, gave north 1.00 a day. GET /grazings gave north no gain.
6. **Two mobs can't swap paddocks at the same time.** North to south and then south to north, with the same `at`, left both in north. Only the second reply's `head` shows it.
7. **Spoiled weights that agree can make an animal `ready`.** A 400 kg cow that crossed with her 70 kg calf on three days in four, for 19 days, was `ready` for a sale at 450.
8. **So can a tag that's used again.** A 480 kg animal was sold, and its tag was moved back in on one of 250 kg. A week later that one was `ready` for a sale at 450, with a `kg` of 480.
9. **One odd crossing holds up its whole report.** A `tag` that's a number, a tag with a byte that isn't UTF-8, or an extra field such as `rssi` gets 400, and none of the report's sightings are saved.

## 2027-01-07, a second review, at 9641365
The code hasn't changed since the review above, so its bugs and gaps still stand. I read all the code, and tried what it hadn't on the built server. Days and times are as above. These all held up:
- Data from four earlier builds (0f0abe1, 9ae8d69, 405df5e and d6f37b6), five drawn stations each, most with the first starts killed. Each answered as a twin that began on this build did, except that some of 0f0abe1's `overdue` animals became `unknown`, as NOTES.md allows for old moves.
- 60 drawn stations in five time zones, with strays and with late, tied and undone moves. The books, each move's `head`, GET /gain and every figure of GET /grazings matched a model that I wrote apart from the tests. It took its verdicts from the curves.
- Writes that fail partway through a backlog, and then a kill. Just the reports that got 200 were kept. Also a data folder reached through a link, and odd settings.
- Repeated fields, two documents in one body, a body cut short, odd escapes and odd forms of time.
- Three years of weekly moves by tag for 10,000 head. Each list took under a second.
- GET /overdue on one core that was taking a backlog, with 10,000 head unseen for four months, or 1,000 for a year of 105,000 outages. It took up to 17 seconds, and was never cut off.

I didn't try setting the server's clock back, or restoring a backup.

### Bugs
**1. A few days of spoiled weights are accepted, though the good ones outnumber them.** Good weights near them can be rejected too.
- Input: an animal crosses daily at 06:00. It's weighed at 300 kg on days -30 to -6, and at 336, which is 12% high, on days -5 to -1. Ask for its curve, GET /gain with `to` on day -1, GET /grazings and `/sale-dates?sale_kg=400`.
- Right answer: no 336 is accepted, both gains are 0.00, and it's `not_gaining`. That's what it gives when only the last four days are high. Rule 5 keeps out a weight that's far from the animal's trend, and NOTES.md and README.md except only spoiled weights that outnumber the good ones. Here each day has at least ten good ones within 14 days, against five.
- It **accepted the last four,** with a `trend_kg` of 327 to 336. The herd's gain was **3.35,** the grazing's was 0.72, and the animal was `on_track` for 400 kg in 90 days. There was no warning.
- The same happens with 264 kg in place of 336 (a gain of -3.35), with a 150 kg weaner that's read as 180, and with just two high weights from an animal that crosses every third day. In a noisy mob of 100 that gained 0.5 kg a day, 429 of the 1,000 high weights were accepted, and the herd's gain was 2.89.
- Those five days are rejected if they have weeks of good weights on both sides. But eight days go wrong even then. With 360 kg on days -35 to -28, and 300 on the rest of days -60 to -1, **14 good weights were `too_light`.** Their `trend_kg` was 324 to 330, which is near nothing that the animal ever weighed. With 345 in place of 360, two of the high weights were accepted, and six good ones weren't.

**2. In GET /sale-dates, a purchase or a move looks like weight gained.** This is the first review's bug 1, on a route that it didn't name.
- Input: an animal arrives by tag at 08:00 on day -15. It weighs 288 kg that noon, when it's empty, and 300 at noon on each of days -14 to -1. Ask for `/sale-dates?sale_kg=350`.
- Right answer: `not_gaining`, by rule 1. GET /grazings gives 0.00 for the same weights.
- It gave **`on_track` at 0.30 kg a day,** with a `likely_date` 162 days off. One such light day after a muster on day -40 gave 0.04, and `on_track` for 320 kg.
- As with that bug, the finer rules in NOTES.md allow this answer. I went by rule 1.

### For the owner to decide
I tried each of these. They follow NOTES.md, but could hurt.
1. **One report from a wrong clock can take a live animal off the books.** An animal with no moves was `overdue` in north. South's platform then reported one crossing of it, dated a year early. That became its first sighting, so last month's sale of south took it, and it left GET /overdue and GET /animals. A discard didn't bring it back, and a report can't be undone. Should a report from long before its platform's `since` be refused?
2. **A wrong `from` turns an outage into watched time, for good.** A platform had been off for six days, and its animal was `unknown`. One empty report from 2010 until now made it `overdue`.
3. **A discard misses a carted platform's backlog.** README.md says that a discard covers a backlog that comes later, and that a retired platform's backlog is sent under a stand-in's key. I retired a platform, threw out its four muddy days, and then sent them that way. The herd's gain went from 1.00 to 1.98. The stand-in needs a discard of its own, which README.md doesn't say.
4. **A tag reader that dies can take an animal off `overdue`.** After the last tag was read there was one untagged crossing, and then nothing came to water for over three days. Nine more untagged crossings then made all that time offline, so the animal became `unknown`. NOTES.md's rule for dead readers says so, but it also says that an overdue animal stays so if its platform then fails.
5. **An animal that's losing weight can be `ready` when it's under sale weight.** It gained 1 kg a day up to 440, and then lost 1 kg a day for 14 days. At 426 it was `ready` for a sale at 435, with a `kg` of 437.4 and a gain of 0.43 a day.
6. **A move between two scales that differ looks like herd gain.** South's read 2% above north's. An animal that didn't grow was moved there on day -7, and the herd's gain was 0.86. Each grazing had 0.00.
7. **A tag that's misread once becomes an animal.** It was `overdue`, and was in its paddock's `head` and `head_days` from then on. No route removes it, so a worker would have to post it as sold or dead.
