# Reviews

## 2027-01-07, at b5d951d
I read all the code, and tried the built server over HTTP. Day -1 is yesterday, and times are UTC. These all held up:
- Five kinds of caller on every route but /healthz, dates from year 0 to 9999, odd tags and weights, repeated idempotency keys, paging, and the largest reports and moves.
- 25 drawn stations in four time zones, with reports and discards that were shuffled and sent eight at once, each report twice, and then a kill. Each gave the answers of a twin that never had the thrown-out weights. Of six undos at once, just one got 204.
- 300 simulated cattle, including calves and ones that seldom cross, with a fifth of their weights spoiled by 15% or more. No spoiled weight was accepted.
- 10,000 head with 8.4 million crossings, and a lost tag that's read every five seconds for 60 days.
- A second server on the same data, which doesn't start. A journal that I cut in half opens with what's left, and only the store's log says so.

### Bugs
**1. In GET /gain, a move or a purchase looks like weight gained.** Cattle are empty after a muster, and filling up again is counted as growth.
- Input: 50 head weigh 300 kg on day -30, gain 0.6 kg a day, and cross daily at 12:00. They're moved from north to south at 08:00 on day -8. On that day alone they're 4% light, which is accepted. Ask for GET /gain with `to` on day -1.
- Right answer: about 0.60 for south and for the herd, as GET /grazings gives for south. Rule 1 says that moving or buying animals never looks like weight gained or lost.
- It gave **3.72** for south and **0.86** for the herd, with no warning. With the move on day -9, -10, -12 or -14, south had 1.99, 1.43, 1.01 or 0.85.
- Buying does it too. Ten head stay at 300 kg, and ten more arrive by tag at 08:00 on day -8, weighing 288 that noon and 300 ever after. The herd's gain was **1.09**, where nothing grew.
- The finer rules for gain in NOTES.md allow these answers, since only grazings leave out the first 24 hours. I went by rule 1.

**2. A long GET /gain can be cut off with a 503.** This is minor, since asking again worked.
- Input: 10,000 head that crossed four times a day for 210 days, and a server on one core that's taking a backlog at 60,000 crossings a second. Ask for `/gain?days=90`.
- Right answer: the gain, which otherwise came in 15 to 23 seconds. README.md allows 90 days, and the same failure was mended for GET /grazings.
- It gave 503 `unavailable` after 14 seconds, and the log said that the store had ended the read. That was one try in 20. It didn't happen in 30 more, with a lighter load or more cores.

### For the owner to decide
I tried each of these. They follow NOTES.md, but could hurt.
1. **A beast that misses the sale truck is no longer watched.** After its paddock was posted as sold, it crossed for four more days and then stopped. It was on neither list of GET /overdue, nor in GET /animals. Should a sighting after a sale be brought to your attention?
2. **A platform that leaves a second between its reports never shows an animal as `overdue`.** With daily reports from 00:00:00 to 23:59:59, one that was unseen for 228 hours was only `unknown`.
3. **A faulty tag reader can still make drinking cattle `overdue`.** It did when it sent a tag of all zeros for each animal, when it read just one tag a day among nine untagged crossings, and when there were under ten untagged crossings in all. An animal that goes unseen through a fence to an offline trough is `overdue` too.
4. **A thrown-out crossing can still change a grazing's gain,** which is the open question in NOTES.md. An animal in north weighed 300 for ten days and 310 for ten more. One crossing in south between them took north from 1.00 to 0.00, and throwing it out didn't bring that back.
5. **GET /gain credits a paddock with weights that were taken in another.** An animal that was on north's books, but crossed only in south, gave north 1.00 a day. GET /grazings gave north no gain.
6. **Two mobs can't swap paddocks at the same time.** North to south and then south to north, with the same `at`, left both in north. Only the second reply's `head` shows it.
7. **Spoiled weights that agree can make an animal `ready`.** A 400 kg cow that crossed with her 70 kg calf on three days in four, for 19 days, was `ready` for a sale at 450.
8. **So can a tag that's used again.** A 480 kg animal was sold, and its tag was moved back in on one of 250 kg. A week later that one was `ready` for a sale at 450, with a `kg` of 480.
9. **One odd crossing holds up its whole report.** A `tag` that's a number, a tag with a byte that isn't UTF-8, or an extra field such as `rssi` gets 400, and none of the report's sightings are saved.
