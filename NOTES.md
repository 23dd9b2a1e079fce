# Notes

## Open questions about the spec
1. **Should a `DISCARD` stop a repair that its copy is already the source of?** It does, by rule 21, with `ERR conflict`. A batch that has set out still lands, and the other copy may be left half-repaired until a `REVERT`, or a `KEEP` and a `SYNC`.

## Rules that must always hold
1. If both copies accepted writes since they last agreed, nothing is overwritten without an explicit choice.
2. A repair block never replaces a newer live write.
3. A half-repaired copy is never chosen as the source, or put to use, even by an operator. If its source is lost for good, it has to be reverted to its fallback, or repaired from a whole copy, such as a restored backup.
4. When a repair finishes, the repaired copy has exactly what the source had when it sent the last batch.
5. A write or a batch that was confirmed survives a crash, and a repair goes on from there, unless an operator reverts it.
6. A block changes only by a counted write or `TRIM`, a permitted batch or a `REVERT` on its own volume, and a written or freed block stays in the map until the other copy has it or lists it as missing, or a repair overwrites this copy.
7. A report tells the truth about the stored copy, and the other mirror can read it.
8. No turn outlasts a restart.
9. Repairs between the two copies never leave both half-repaired.
10. A write lands only in the turn that it began in.
11. A copy's writes are given up only to the winner that the operator named, or a later state of it.
12. A server never takes itself for the other copy.
13. Slowing a write never loses it, or lets it land outside the turn that it began in.
14. A reverted copy has exactly the bytes that it had when it was last whole, never a mix of old and new.
15. A copy goes back to its fallback only when an operator names it.
16. After a `REVERT`, finished or cut off, the next repair that finishes leaves both copies the same.
17. A batch that leaves a whole copy half-repaired keeps a fallback, or is refused. The fallback stays the same until the copy is whole again, or an operator releases it.
18. No batch lands while a `REVERT` runs, or afterward if its meeting began before that ended.
19. After a `TRIM` is confirmed, its blocks read as zeros until they're written again, and no other block has changed.
20. A repair that finishes after a `TRIM`, whole or cut off, leaves both copies the same.
21. A copy that's chosen to lose never overwrites the other.
22. A request that meets a damaged block gets a reply, and never a wrong byte.

A `TRIM` is a write in all of these. Rules 4, 16 and 20 have one limit: if a caller sends bytes that its history doesn't count, and the server is then restored from an earlier backup, those blocks can stay different.

## Other rules
- Only the source takes writes during a repair. An active copy is never repaired, and a half-repaired one takes no reads or writes.
- A crash region alone is no conflict, though it's copied. Only what a copy's history counts is an accepted write, so a caller has to count a write before it confirms it.
- Writes cross only when the mirrors meet, so a write is confirmed before the other copy has it.
- A turn with no writes leaves no trace, so a promotion alone never causes a conflict. Writes on both copies do, even to different blocks.
- A server doesn't ask its peer before a `PROMOTE`, since the peer may be down. Promoting an active copy, or demoting a standby, changes nothing.
- A choice to discard ends with a `PROMOTE`, with the first batch that lands on its copy, or with a meeting that leaves both copies at its version. A refusal leaves it standing. If both copies are chosen and aren't the same, they stop, whatever they name.
- A meeting that a choice stops gets `ERR half_repaired` if either copy is half-repaired, and otherwise `ERR conflict`. A chosen copy's `SYNC` gets `ERR conflict` if the peer's plan has it as the source.
- A choice that an older build saved has no winner, and is dropped.
- A half-repaired copy that's ahead of the only whole one needs a `DISCARD` too, since it may hold writes that the whole one lacks.
- If the histories are equal and there are crash regions, the source is the active copy, or else the one that didn't crash, or else the one that was called.
- A history keeps its latest 256 turns. A copy that's further behind than that counts as being in conflict, and a winner that's as old has to be named again.
- Write numbers stop at 2^62, which only a caller's made-up history could reach. A write after that gets `ERR too_many`.
- `SYNC` gets `ERR peer_failed` if the peer's plan leaves out a block that this copy reported, or if the peer answers `OK same` though this copy has crash regions or missing blocks.
- A server that calls itself with a `PEER_TOKEN` that it doesn't accept gets no further than `AUTH`, so its `SYNC` says `ERR peer_failed`.
- If two meetings repair a copy at once, the first batch to land wins, and the other meeting gets `ERR stale`. If two meetings plan opposite repairs, a copy that has become a source refuses the other plan as stale too. `SYNC` meets up to three times before it says so, and counts only its last meeting's blocks.
- A full disk refuses a `WRITE` and arriving batches, and other requests, including a `TRIM`, use the room that the store holds back. A source with no room at all, or whose disk fails to sync, still finishes a repair, though its own `SYNC` then says `ERR down`.
- Such a source begins no repair if the last batch or write that it tried to save on that volume was a batch that may have reached the disk. A restart could find it half-repaired.
- Batches sweep the volume, so busy blocks don't hold up the others. A repair finishes once all that's left fits in one batch.
- A write that's held for a repair gets `ERR standby` if its turn ends meanwhile. Requests behind it on the same connection wait for it, since replies come in order.
- A repair is getting on for as long as the target saves a step within each timeout. A step frees up to 32 MiB.
- A stalled meeting can slow writes until it times out, which takes a minute at the caller, and up to five at the mirror that was called. Nothing is held once the last batch has been read.
- A `REVERT` that's sent while another runs on that volume waits for it, and so gets `ERR no_fallback` if that one finishes. A `REVERT` goes on if its operator hangs up.
- A `REVERT` that's cut off lists the blocks that it has put back as missing, and isn't taken up again by itself.
- The blocks that a `REVERT` adds to `writing` include any that such a batch listed as `changed`. They stay there until a later meeting's batch is confirmed, even if they're written again.
- A `RELEASE` is logged too. It answers before the room is free.
- A `REVERT` adds a meeting's blocks to `writing` for a source that was behind the fallback too, unless the next repair would be a full one anyway.
- A batch that's saved in several steps keeps a fallback, even if it's the whole repair.
- "About twice as long" doesn't cover a repair that mostly erases.
- A batch that keeps a fallback, and whose zeros erase over 4 MiB, is saved in several steps. So a crash or a refusal can leave part of it, with the rest of its zeros listed as missing, even those that were free already.
- A `TRIM` counts as a write even if it frees nothing, since the other copy may have data there. It then marks a block that's in `changed` already, or the first of its range if there's none.
- A `TRIM` that's cut off adds nothing to `writing`, since each block that it has freed is in `changed`. It goes on if its client hangs up.
- A block that was written with zeros isn't free, so a `TRIM` frees it and marks it as changed.
- A `WRITE` that gets `ERR down` gets it once all of its bytes have been sent, as with any other refusal.
- A `TRIM` reads a little ahead, so damage just past a piece can refuse it.
