# Reviews

## 2027-01-08, at f9d2875
**No bug found.**

### What I tried
- A program that imports the package, against a new model that sorts the scores at every microsecond. In 60,000 random mixes of recording, taking back and correcting, it compared pages, histories, stays, totals for one period and for lists, `latest()` and whether a call is refused. They had every tie rule, both orders, many ties, and empty, overlapping and unsorted periods. Nothing differed.
- A released program with optional, tuple, list, record and Moment keys, and Text, Bool, F32, Decimal, u64, list and record scores. NaNs inside a tuple, a list, a record and a Frozen. Periods that cover all of time, and the largest `top`, `offset` and `limit`. README.md's examples, run by an importer.
- Times under each tie rule, with up to 500,000 changes or 200,000 keys: a full snapshot in each batch, a huge idle tie, a new leader in each batch, and keys that keep coming and going. A list of periods took about as long as asking about each, or less.
- Memory, which didn't grow over 100,000 repeated corrections or a million batches that were recorded and taken back.

### For the owner to decide
Each of these follows the tickets or NOTES.md, but could hurt a user. h5 is five hours after the epoch.
1. **A correction can keep a misdated batch's block alive.** Record h0: ann 5, bo 3, and by a wrong clock h366: bo 9. Correct ann to 2 in h0–h300, and then take back from h366. A real batch at h2 is still refused, as earlier than h300, since the correction's end became a batch. README.md's points deduction does this to anyone whose misdated batch is after the season's end. Taking back from just after the true time avoids it.
2. **A ban that's still running never ends.** Record h0: ann 5, bo 3, and h10: bo 4. Correct ann to absent in h0–h30, and record h40: bo 4. At h40 ann is still absent, and nothing said that the end was dropped. README.md gives the rule, but its disqualification only works because a batch at the period's end was already recorded.
3. **A huge tie in the top is paid for in each listed period.** With 100,000 servers, of which nine are busy and the rest share tenth place, `always_in_top_during` took 1 s for 365 periods, and 27 s for 8,760 (20 minutes of each hour for a year). `always_in_top` over that whole year took 10 ms. The ticket only asks that it's no slower than asking about each period.
4. **Time in two listed periods counts once.** That's the open question in NOTES.md, and the package does as it says there.

## 2027-01-08, at c7d6f27
**One bug, of speed.** I found no wrong answer.

### Bug: each song's longest stay in the top ten takes minutes, where its history takes a moment
- **Input.** A weekly chart of 100 songs over 3,500 weeks, with Text keys and `:competition`. Each week's batch removes the ten oldest songs, brings in ten new ones, and gives all 100 a random score below a million. So there are 35,000 songs, each present for ten weeks. Ask `longest_stay(song, whole)` for every song, where `whole` is all 3,500 weeks, as you would to find the record holder.
- **The right answer** is the same stays in about a second or less. SPEC.md names this question and this use. Recording the whole chart takes 0.5 s. Working out the same stays from each song's `history` over `whole` takes 0.14 s, and so does asking `longest_stay` about just each song's own weeks. A song is absent for 99.7% of `whole`, and nothing that happens then can change its stays.
- **What it did.** A released importer gave the right stays after 97 s, and 99 s on a second run, which is 700 times as long. A daily chart of ten years, with five new songs a day, took 57 s against 0.2 s. Half of the weekly chart took 27 s with `:dense` and 12 s with `:first_to_score`, against 0.08 s. One call takes only 3 ms, which is within README.md's table, so it's asking about every key that hurts.

### What I tried
- Larger rankings against a new model in Python: 1,000 random stories of 250 steps, with up to 420 keys, 200 changes in a batch and 80 overlapping corrections in a call. They had every tie rule, both orders, tuple scores with both float zeros, and moments around 2^53 µs and near the end of time. All 320,000 pages, histories, stays and answers about lists of periods agreed, including the order of keys that a correction makes appear together.
- Copies of a ranking that were then recorded, taken back and corrected apart, in those stories. Also 200 copies of one ranking, corrected and questioned on several cores at once. None affected another.
- The same stories in an importer built as JavaScript and as Wasm, with the same answers.
- Releasing an importer that has claims of its own, with record keys and with `(Int, Int)`, `(Int, Int, Int)` and `(F64, F64)` scores, and `stet release` of the package itself. Both passed.
- Times for `correct` over five million empty batches, a batch of a million keys, and README.md's points deduction with 900,000 stints. Each took at most about six times as long as recording, and thousands of late samples after a long past stayed quick. Also 300,000 shuffled, nested or sliding periods in one list, each in under 0.5 s.

### For the owner to decide
Each of these follows the tickets or README.md, but could hurt a user.
1. **Replacing the whole chart costs as much as copying it, even if little changed.** No call replaces all the scores, so a user may remove every key and set them all again in one batch. With 10,000 keys and 1,000 such batches, each of which really changes one score, that took 42 s and 1.4 GB. Without the removals, the same scores took 0.7 s and 7 MB. Overridden changes are kept too when a day's batch is recorded again and again: five million changes to 1,000 keys at five moments held 566 MB, and 33 MB after a correction had rewritten them.
2. **Taking back a misdated batch can make a ban permanent.** Record h0: ann 5, bo 3, then h10: bo 4, and by a wrong clock h366: bo 9. Correct ann to absent in h0–h30, and she's back at h40. Take back from h11, just after the true time, and record h40: bo 4. Now ann is absent at h40, since the ban's end was taken back too. So the way around the last review's first point leads to its second.
