# Notes

There are no open questions about the spec.

## Rules that must always hold
1. Selling, moving or buying animals never looks like weight gained or lost. Herd gain uses only animals weighed in both periods, and a weight from an animal's first 24 hours in a paddock is never part of a gain or a sale date's line.
2. A rejected weight still counts as a sighting, however garbled it is.
3. An animal is never listed as overdue solely because its platform was offline, even if a muster missed it.
4. An animal that hasn't been seen for too long is always brought to my attention, even if its platform was offline. So is one that was seen a day or more after it supposedly left, and then stopped drinking.
5. A weight that's far from the animal's own trend never reaches its curve, a gain or a sale date, even in a short run of them.
6. A report that was acknowledged is never lost, and sending it twice or out of order gives the same curves.
7. Only our own platforms post weights, and only our own people move stock or see the herd.
8. A move or a sale of a whole paddock takes every animal that the books have there at its time, and no other. So the same accepted reports and moves give the same books whatever order they came in, except among moves or first sightings at the very same time.
9. Each moment that an animal spends on the station is in the head days of exactly one grazing.
10. A grazing's gain compares an animal only with itself, and never across a move out or a sighting elsewhere.
11. A weight that I've thrown out has no effect on any curve, gain or sale date. Once that's undone, every answer is as if I'd never thrown it out.

## Other rules
Reports
- A platform that has ten or more crossings without a readable tag, and read no tag from the first of them to the last, both included, was offline from that first to that last. Crossings at the same time count once, and it doesn't matter how they're split among reports, or in what order or how often those come.
- Spaces and letter case in a tag don't matter. A tag has 1 to 32 letters, digits and hyphens.
- A crossing with no readable tag is no sighting, and is counted in the reply each time it's sent. One with no weight, or one outside 15 to 1,800 kg, is a sighting, and the curve shows it as `impossible` with no weight.
- A `kg` may be text that holds just a JSON number, such as `"301.5"`, with no spaces or units. Any other JSON value, such as `"ERR"`, `true` or `1e999`, is no weight. A report that isn't JSON, as with a bare `NaN`, is refused whole.
- A crossing is a repeat if its tag, time and platform are the same, and the first weight is kept. So if two reports give it different weights, their order matters.
- A time before 2001, or over five minutes ahead, is refused. A report with such a time, or with a crossing outside its own span, is refused whole.

Weights
- A day's trend comes from the 14 days before and after it, so a verdict may change until those are in. The readings in the hour from a first weight count as one visit, which ends at midnight if that's sooner.
- A visit counts for its middle weight. If it has two middle ones that can't both be right, it counts for each. So an animal with the same two weights at every visit stays `unconfirmed`.
- A step isn't growth. If most of those visits are on one steady line, that's the trend, however the others fall. They have to be within 0.25 kg of it, on three days or more, and it can't be steeper than 3 kg a day.
- With noisier weights, a step is a change of over 6% from one visit to the next, with 2 kg more gain allowed for each whole day between them. If most visits follow on from each other without one, the trend goes by those.
- So a real, lasting step, as at calving, or a sudden spurt that's over 6% off a steady line, is rejected until the new weights are most of those visits. For an animal that crosses daily, a spoiled run is rejected if it lasts up to a week at the end of its record, or two weeks in the middle.
- Weights are `unconfirmed`, and unused, until at least three visits agree. Those have to be most of the visits, or twice as many as agree on any other weight.
- A trend is used only if two of those visits really weighed at least 94% of it, and two at most 106%. So the first weight after a break is `unconfirmed` if it's far from the earlier ones, until another bears it out. A steady line with weights on seven days or more needs no bearing out.
- A day's weight is the mean of its accepted ones, cut to the gram.

Discards
- A discard throws out every reading that its platform has in its time, even an `impossible` one, or one that's reported afterwards. Other platforms' readings stay.
- Those readings vanish from the curves, and the weights that remain are judged afresh, so verdicts up to 14 days either side may change.
- Only the weight goes. The crossing is still a sighting, for GET /overdue and for the books, and its platform still counts as having watched.
- Each discard stands alone, even if another has the same times. A reading comes back once none covers it.

Moves
- Until its first move, an animal is in the paddock where it was first seen. After that only moves change its paddock, even if it's seen elsewhere or after it was posted as sold.
- Moves at the same time count in the order posted. A first sighting counts before the moves at its very time. Of two first sightings at the same time, the paddock whose name sorts first counts.
- An earlier move that's posted late or undone, or a first sighting that arrives late, can add to a move `from` a paddock or take from it, and to the mob's later moves in turn. Every route goes by those books, and an animal's moves are only those that take it.
- A move that lists tags always takes them, even after a sale.
- `head` is how many a move took when it was posted. A move from a paddock that's empty at its time is refused as `empty_paddock`. One that later turns out to take nobody is kept, and can be undone.
- A move that was saved before the service recorded which kind it was keeps its animals, and rules out no paddock for GET /overdue.

Gain and sale dates
- Gain is the animals' total change in mean weight, over the total time between those means.
- A paddock's gain uses only weights from an unbroken stay there that spans both periods. The herd's may span moves. An animal that has left still counts for the periods when it was weighed.
- The first 24 hours run from the start of each stay, including one that begins with a first sighting, and a weight at exactly 24 hours counts. The other rules for gains, grazings and sale dates go by the weights that remain.
- An animal that's moved out and back at the very same time never left. A move to the paddock that it's already in doesn't begin another 24 hours, and nor does a crossing in another paddock. A posted sale neither begins those hours nor cuts them short.
- In GET /gain and GET /grazings, each figure is rounded only once, and an exact half goes to the even digit.
- A reply about gain, grazings or sale dates goes by the books and the discards as they stood at one moment, and may use weights that arrive while it's worked out.
- A sale date's line needs weights on five days, spread over at least 14, with the latest in the last 14. A date over two years off is `too_slow`.

Grazings
- Each grazing that has some time within the dates is listed, with its true `start` and `end`. `end` is null while it goes on. `rest_days` is how long the paddock had been empty before it, or null for its first.
- The figures cover only the time within the dates that has passed, and dates that haven't come have no grazings. A move whose `at` is a few minutes ahead neither starts nor ends a grazing until then.
- `head` includes animals that have since been sold. `head_days` includes those that were never weighed, and stays where the books have an animal even if it strays.
- A spell's days with an accepted weight, within the dates, are split into an earlier and a later half, leaving out a middle one. Its change and its days are the differences between those halves' mean weights and mean dates. So it counts only if it has weights on two days or more.
- `kg_per_day` is the spells' total change over their total days, or null with none. `margin` goes by how much the spells disagree, and is null with under ten.
- A paddock's figures come from all its animals and spells together, so they aren't the average of its grazings'.

Water
- Hours unseen run from the last sighting, or from arriving on the station if that's later. A move between paddocks doesn't reset them.
- To be overdue, an animal has to be watched for the whole limit at a stretch. Even a short outage restarts that count, since it may have drunk just then.
- An overdue animal stays so if its platform then fails, until it's seen or has left. The exception is a tag reader that turns out to have been dead since before it became overdue, which makes it `unknown`. That time runs from the first crossing without a tag, even if the other nine come days later.
- Each list has the longest unseen first, and is then in order of tag.
- An animal is watched only while its paddock has a platform in service, and all of those are watching. The same goes for every other paddock that it may be in:
  - one where it was seen in the 14 days up to its last sighting;
  - one that a whole mob was moved to, from a paddock that it may have been in.
- A move that lists its tag rules those out. If it may be in more than one of them, a move `from` its paddock rules none out.
- Any muster may miss an animal. So after each move `from` its paddock it may still be there, or go on with another mob that's moved from there, until it's next seen anywhere or a move lists its tag.
- A paddock that it could be in only through being missed keeps it from `overdue` only while a platform in service there is offline. So one that died there is `unknown` while that platform is off. With none in service, as in the yards, the paddock holds nothing back.
- The yards do hold back a stray. One that may be in two paddocks could have been in the other during a muster and come back, so each paddock that its mob then leaves counts in full. If that has no platform, the stray is `unknown` until it's seen or a move lists its tag.
- A platform is in service from its `since`, or from the start of its earliest report if that's earlier, until it's retired.
- For an animal that's seen after it was posted as sold or dead, the 24 hours run from its latest move, and a sighting at exactly 24 hours counts. Its `paddock` is where it was last seen, and its hours run from then.
- GET /overdue judges each animal as things stood at one moment. With over 50 unseen, a move or a report that arrives during the reply may count for just some of them.
