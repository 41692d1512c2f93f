# Notes

## Open questions
None.

## Rules that must always hold
1. Every past rank and page is what I'd get by sorting the scores in force at that moment, under the tie rule that I chose.
2. Recording a batch never changes an answer about an earlier moment, and a batch that's refused changes nothing.
3. Nobody is credited with a place that existed only partway through a batch, and nobody loses a stay or a later tie that way.
4. A key's history shows every change in its rank, even one caused only by others moving.
5. A key is credited with exactly the time that it spent in the top, however many batches that time spans.
6. A small change to a large ranking takes little memory: the order is never copied whole.
7. Batches that I take back leave no trace in any answer, now or after I record more.
8. Taking batches back never changes an answer about a moment before `from`.
9. Questions about a period skip changes that are far from the rows that I asked about.
10. After a correction, every answer is what I'd have got by recording the corrected scores in the first place, now and after I record, take back or correct more.
11. A correction changes no other key's score, none of its own key's scores outside its period (which may have no end), and no answer about a moment before it starts.
12. A list of corrections takes effect whole or not at all, and nobody gains or loses a place, a stay or a tie by a state that existed only partway through it.
13. Who was in the top outside the periods that I list earns nobody any time, and costs nobody any.
14. A list of one period gives the same answers as the calls for one period do.
15. A key's stays cost next to nothing for the time when it was absent.
16. Changes that were overridden at their own moment take no lasting memory, and don't slow later questions.
17. A list of periods is never slower than asking about each, and a tie that barely changes isn't paid for in each.

## Other rules
- A batch that's dated before the latest one is refused, so sort a backlog before recording it, or give it to `correct`.
- Under `:first_to_score`, a dead heat goes to the key that first appeared in the ranking, even if it has been away since. Keys that first appeared together go by the order of the changes that gave them their scores.
- "Most of a period" is strictly over half of its time, in one stay or in several.
- A change gives a new score, and not an amount to add.
- `take_back(from)` removes every batch at `from` or later, and can't fail. The last batch that remains is then the latest, even if it changed nothing. If none remains, the ranking is as new, with the same tie rule and order.
- Taking back one small batch is quick, however long the past is.
- A batch at the same moment as the latest one becomes part of it.
- A batch that removes every key and sets it again takes a few times as long as one without the removals, unless it reorders keys that first appeared at that moment.
- If a batch names a key more than once, the last change counts. Setting the score that a key already has does nothing, and -0.0 is the same score as 0.0.
- Removing a key that's absent does nothing. A batch that changes nothing still counts as the latest.
- A key that ends a batch with the score that it had before has held that score without a break.
- The ranking is empty before the first batch, and the latest state lasts forever. So a period that reaches into the future credits today's holders with that time.
- Leaving the ranking ends a stay. Of two equally long stays, the earlier is the longest.
- Keys with equal time in the top are listed in the order that they first appeared in the ranking.
- Nobody is in the top during an empty period, or during a list that has no other periods.
- Listed periods may come in any order, and may overlap or repeat. Each moment that they cover counts once, toward a key's time and toward the whole. Listed time before the first batch counts toward the whole too.
- A correction gives its key a score, or makes it absent, throughout its period. At the period's end, the key goes back to what it had at that moment before the call. A period that ends after `latest()` has no end, and an empty one does nothing.
- Where several corrections in a call cover one key at one moment, the last listed counts. A later call works on the corrected past.
- A list of corrections is refused if any has a NaN or starts after `latest()`, even an empty or overridden one. The refusal names the first such correction. If that one has both faults, it's called too late, as a batch would be.
- Of keys that first appear together after a correction, those that had already appeared by that moment keep their order. The others follow as if the corrections that cover that moment were one batch. A key that's left with no score at any moment has never appeared.
- A correction doesn't change `latest()`. The start and the end of a period that isn't empty count as batches, apart from an end after `latest()`. So `take_back(from)` doesn't undo what a correction did before `from`.
- A call of `correct` takes about as long as recording the changes from its earliest start onward. Afterwards the ranking is about as small and quick as one that was recorded correctly.
