# Notes

## Open questions about the spec
- **Do new writes continue on both copies during a repair?** Here they continue on the source only. An active copy is never repaired, and a half-repaired one takes no reads or writes.
- **Is a write that a crash cut off an "accepted" write?** Here only what a copy's history counts is accepted, so a caller has to count a write before it confirms it. The regions that it was writing are copied, but they aren't a conflict by themselves.
- **Should each write reach the other copy before it's confirmed?** The spec is about reuniting copies, so here writes cross only when the two meet.
- **What if the source is lost for good halfway through a repair?** The spec says "never", so not even an operator can put the half-repaired copy to use. It has to be repaired from a whole copy, such as a restored backup.

## Rules that must always hold
1. If both copies accepted writes since they last agreed, nothing is overwritten without an explicit choice.
2. A repair block never replaces a newer live write.
3. A half-repaired copy is never chosen as the source.
4. When a repair finishes, the repaired copy has exactly what the source had when it sent the last batch.
5. A write or a batch that was confirmed survives a crash, and a repair goes on from there.
