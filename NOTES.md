# Notes

## Open questions
SPEC.md is a brief, so these were decided without the owner.

- **How does the service know that a platform was online?** Each report says which span of time the platform watched, and lists every crossing in it. Time that no report covers is offline. A platform has to report even when nothing crossed.
- **How long is overdue?** 48 hours, unless `OVERDUE_HOURS` says otherwise. In summer that may be too long.
- **Does a short outage restart that count?** Yes, since the animal may have drunk just then. So that a flaky platform can't hide a thirsty animal, such animals go in a second list, `unknown`.
- **How far from its trend is a weight spoiled?** More than 6%. That was chosen on simulated cattle, and should be checked against a real station's readings.
- **What is sale weight?** It differs by buyer and by class of stock, so the manager gives it with each request.

## Rules that must always hold
1. Selling, moving or buying animals never looks like weight gained or lost. Herd gain uses only animals weighed in both periods.
2. A rejected weight still counts as a sighting.
3. An animal is never listed as overdue solely because its platform was offline.
4. An animal that hasn't been seen for too long is always brought to my attention, even if its platform was offline.
5. A weight that's far from the animal's own trend never reaches its curve, a gain or a sale date.
6. A report that was acknowledged is never lost, and sending it again or late changes no answer.
7. Only our own platforms post weights, and only our own people move stock or see the herd.
