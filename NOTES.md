# Notes

## Rules that must always hold
1. Every past rank and page is what I'd get by sorting the scores in force at that moment, under the tie rule that I chose.
2. Recording, taking back and correcting never change an answer about a moment before the batch, before `from`, or before the correction starts.
3. A batch or a list of corrections takes effect whole, or is refused and changes nothing. Nobody gains or loses a place, a stay or a tie by a state that existed only partway through it.
4. A key's history shows every change in its rank, even one caused only by others moving.
5. A key is credited with exactly the time that it spent in the top during the periods that I ask about, however many batches that time spans, and whoever was there at other times.
6. A list of one period gives the same answers as the calls for one period do.
7. After I take back or correct, every answer is what I'd have got by recording just the remaining batches, with the corrected scores, in the first place. That stays true when I record, take back or correct more.
8. A correction changes no other key's score, and none of its own key's scores outside its period, which may have no end.
9. A small change to a large ranking takes little memory: the order is never copied whole.
10. Changes that were overridden at their own moment take no lasting memory, and don't slow later questions.
11. Questions about a period skip changes that are far from the rows that I asked about, and a key's stays cost next to nothing for the time when it was absent.
12. A list of periods is never slower than asking about each, and a tie that barely changes isn't paid for in each.

## Other rules
- -0.0 is the same score as 0.0.
- A batch or a correction that's late and also has a NaN is refused as late.
- A correction that's late or has a NaN gets its list refused even if it's empty or overridden.
- If corrections bring keys in together, those that hadn't appeared by that moment are ordered as if the corrections that cover it were one batch. So one that's overridden there, or only repeats a score, doesn't count.
- A key that corrections leave with no score at any moment has never appeared.
- A corrected ranking is about as small and quick as one that was recorded correctly.
