# Notes

## Rules that must always hold
A `TRIM` counts as a write in all of these.

1. If both copies accepted writes since they last agreed, nothing is overwritten without an explicit choice.
2. A copy's writes are given up only to the winner that the operator named, or a later state of it. A copy that's chosen to lose never overwrites the other.
3. A repair block never replaces a newer live write.
4. A half-repaired copy is never chosen as the source, or put to use, even by an operator. If its source is lost for good, it has to be reverted to its fallback, or repaired from a whole copy, such as a restored backup.
5. Repairs between the two copies never leave both half-repaired.
6. When a repair finishes, the repaired copy has exactly what the source had when it sent the last batch. That holds after a `TRIM` or a `REVERT` too, even one that was cut off. The one exception is a caller that sends bytes which its history doesn't count: if the server is then restored from an earlier backup, those blocks can stay different.
7. A write or a batch that was confirmed survives a crash, and a repair goes on from there, unless an operator reverts it. A confirmed `TRIM`'s blocks read as zeros until they're written again.
8. A block changes only by a counted write to it, a permitted batch or a `REVERT`, on its own volume. A written block stays in the map until the other copy has it or lists it as missing, or a repair overwrites this copy.
9. A report tells the truth about the stored copy, and the other mirror can read it.
10. No turn outlasts a restart, and a write lands only in the turn that it began in. Slowing a write never loses it, or lets it land in another turn.
11. A server never takes itself for the other copy.
12. A batch that leaves a whole copy half-repaired keeps a fallback, or is refused. The fallback stays the same until the copy is whole again, or an operator releases it.
13. A copy goes back to its fallback only when an operator names it. It then has exactly the bytes that it had when it was last whole, never a mix of old and new.
14. No batch lands while a `REVERT` runs, or afterward if its meeting began before that ended.
15. A request that meets a damaged block gets a reply, and never a wrong byte.

## Other rules

### Turns and conflicts
- A server doesn't ask its peer before a `PROMOTE`, since the peer may be down. Promoting an active copy, or demoting a standby, changes nothing.
- Writes on both copies are a conflict, even if they went to different blocks. A turn with no writes leaves no trace, so a promotion alone never causes one.
- A crash region alone is no conflict, though it's copied. Only what a copy's history counts is an accepted write, so a caller has to count a write before it confirms it.
- If the histories are equal and there are crash regions, the source is the active copy, or else the one that didn't crash, or else the one that was called.
- Write numbers stop at 2^62, which only a caller's made-up history could reach.

### Choosing a copy to lose
- A choice ends with a `KEEP`, a `PROMOTE`, a finished `REVERT`, the first batch that lands on its copy, or a meeting that leaves both copies at its version. A refusal leaves it standing.
- If both copies are chosen and aren't the same, they stop, whatever they name.
- A meeting that a choice stops gets `ERR half_repaired` if either copy is half-repaired, and otherwise `ERR conflict`. A chosen copy's `SYNC` gets `ERR conflict` if the peer's plan has it as the source.
- A `DISCARD` stops a repair that its copy is sending, with `ERR conflict`. A batch that has set out still lands, so the other copy may be left half-repaired until a `REVERT`, or a `KEEP` and a `SYNC`.
- A half-repaired copy that's ahead of the only whole one needs a `DISCARD` too, since it may hold writes that the whole one lacks.

### Meetings
- `SYNC` gets `ERR peer_failed` if the peer's plan leaves out a block that this copy reported, or if the peer answers `OK same` though this copy has crash regions or missing blocks.
- A server that calls itself with a `PEER_TOKEN` that it doesn't accept gets no further than `AUTH`, so its `SYNC` says `ERR peer_failed`.
- If two meetings repair a copy at once, the first batch to land wins, and the other meeting gets `ERR stale`. If two meetings plan opposite repairs, a copy that has become a source refuses the other plan as stale too. `SYNC` meets up to three times before it says so, and counts only its last meeting's blocks.
- Batches sweep the volume, so busy blocks don't hold up the others. A repair finishes once all that's left fits in one batch.
- One step of a batch erases up to 32 MiB, or 4 MiB if it sets those blocks aside for a fallback. A batch that takes several steps keeps a fallback, even if it's the whole repair. A crash or a refusal can leave part of it, with the rest of its zeros listed as missing, even those that were free already.

### Writes and trims
- A `WRITE` that's refused, with `ERR down` too, gets its reply once all of its bytes have been sent.
- A write that's held for a repair gets `ERR standby` if its turn ends meanwhile. Requests behind it on the same connection wait for it, since replies come in order.
- A stalled meeting can slow writes until it times out. Nothing is held once the last batch has been read.
- A `TRIM` that frees nothing marks a block that's in `changed` already, or the first of its range if there's none.
- A block that was written with zeros isn't free, so a `TRIM` frees it and marks it as changed.
- A `TRIM` that's cut off adds nothing to `writing`, since each block that it has freed is in `changed`. It goes on if its client hangs up.
- A `TRIM` reads a little ahead, so damage just past a piece can refuse it.

### Fallbacks
- A `REVERT` that's sent while another runs on that volume waits for it, and so gets `ERR no_fallback` if that one finishes. A `REVERT` goes on if its operator hangs up.
- A `REVERT` that's cut off lists the blocks that it has put back as missing, and isn't taken up again by itself.
- The blocks that a `REVERT` adds to `writing` include any that the same meeting's batches listed as `changed`. They stay there until a later meeting's batch is confirmed, even if they're written again.
- A `RELEASE` answers before the room is free. It's logged, as a `DISCARD` and a `REVERT` are.

### Full and failing disks
- A full disk refuses a `WRITE` and arriving batches. Other requests use the room that the store holds back.
- A source with no room at all, or whose disk fails to sync, still finishes a repair, though its own `SYNC` then says `ERR down`. But it begins none if the last batch or write that it tried to save on that volume was a batch that may have reached the disk, since a restart could find it half-repaired.
