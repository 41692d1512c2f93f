# Notes

## Open questions
- **Can a batch arrive late?** SPEC.md doesn't say. A batch that's dated before the latest one is refused, since it would change answers that were already given. Sort a backlog before recording it.
- **What is "most of a period"?** It's taken to be more than half of its time, in one stay or in several. Exactly half isn't enough.
- **Is a "score change" a new score or an amount to add?** It's a new score, so that scores needn't be numbers.

## Rules that must always hold
1. Every past rank and page is what I'd get by sorting the scores in force at that moment, under the tie rule that I chose.
2. Recording a batch never changes an answer about an earlier moment, and a batch that's refused changes nothing.
3. Nobody is credited with a place that existed only partway through a batch, and nobody loses a stay that way.
4. A key's history shows every change in its rank, even one caused only by others moving.
5. A key is credited with exactly the time that it spent in the top, however many batches that time spans.
6. A small change to a large ranking takes little memory: the order is never copied whole.
