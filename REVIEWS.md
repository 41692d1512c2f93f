# Reviews

## 2027-01-08, at f9d2875
**No bug found.**

### What I tried
- A program that imports the package, against a new model that sorts the scores at every microsecond. In 60,000 random mixes of recording, taking back and correcting, it compared pages, histories, stays, totals for one period and for lists, `latest()` and whether a call is refused. They had every tie rule, both orders, many ties, and empty, overlapping and unsorted periods. Nothing differed.
- A released program with optional, tuple, list, record and Moment keys, and Text, Bool, F32, Decimal, u64, list and record scores. NaNs inside a tuple, a list, a record and a Frozen. Periods that cover all of time, and the largest `top`, `offset` and `limit`. README.md's examples, run by an importer.
- Times under each tie rule, with up to 500,000 changes or 200,000 keys: a full snapshot in each batch, a huge idle tie, a new leader in each batch, and keys that keep coming and going. A list of periods took about as long as asking about each, or less.
- Memory, which didn't grow over 100,000 repeated corrections or a million batches that were recorded and taken back.

### For the owner to decide
Each of these follows the tickets or NOTES.md, but could hurt a user. h5 is five hours after the epoch.
1. **A correction can keep a misdated batch's block alive.** Record h0: ann 5, bo 3, and by a wrong clock h366: bo 9. Correct ann to 2 in h0–h300, and then take back from h366. A real batch at h2 is still refused, as earlier than h300, since the correction's end became a batch. README.md's points deduction does this to anyone whose misdated batch is after the season's end. Taking back from just after the true time avoids it.
2. **A ban that's still running never ends.** Record h0: ann 5, bo 3, and h10: bo 4. Correct ann to absent in h0–h30, and record h40: bo 4. At h40 ann is still absent, and nothing said that the end was dropped. README.md gives the rule, but its disqualification only works because a batch at the period's end was already recorded.
3. **A huge tie in the top is paid for in each listed period.** With 100,000 servers, of which nine are busy and the rest share tenth place, `always_in_top_during` took 1 s for 365 periods, and 27 s for 8,760 (20 minutes of each hour for a year). `always_in_top` over that whole year took 10 ms. The ticket only asks that it's no slower than asking about each period.
4. **Time in two listed periods counts once.** That's the open question in NOTES.md, and the package does as it says there.
