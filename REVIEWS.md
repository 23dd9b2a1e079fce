# Reviews

## 2027-01-08, a second look
I read the code, and ran built servers where the review below didn't:
- 928 rounds of three clients, `SYNC`s from both sides, `REVERT`s, `RELEASE`s and changes of turn all at once, most with a kill or a SIGTERM. No confirmed write was lost, and the copies always ended the same.
- Slow links: one volume at 32 KB/s, and 40 that shared 10 Mbit/s, with either side calling.
- Three earlier builds: meeting this one, upgrading in the middle of a repair, and going back.
- Data files that were cut short, emptied, removed or had a bit flipped, a data folder that was in use or behind a link, and real write errors during a repair and a `REVERT`. None gave a wrong byte.
- 60,000 crash regions, 4,000 large volumes in 256 MB, trims of ranges that had just been freed, and several large repairs at once.

I found two bugs, and neither loses data. The code hasn't changed since the review below, so its findings are still open.

### Bugs
**1. After large trims, `SYNC` fails between healthy mirrors, and may be refused when it's sent again.** Use the default batch. For each of four volumes, send `CREATE v0 4096 524288` to both mirrors, promote east, fill it with random bytes and `SYNC` it. Then send `TRIM v0 0 2147483648` for each, and the four `SYNC`s to east at once, on separate connections.
- **Right:** each is `OK sent=4096 copy=partial`. README.md says that `SYNC` "waits for the repair", and to send it again to resume if it's cut off. Nothing had stalled or failed, and west was freeing blocks throughout.
- **Seen:** all four got `ERR peer_failed` after 60 s, in both of two runs, with west half-repaired. In one run, the next two `SYNC`s of every volume got `ERR stale`, and so did a third for two of them. In the other, two volumes got `ERR stale`, and all four were repaired after 103 s of retries.
- It depends on the disk's speed. Here one such volume took 28 s and two took 49 s, so a disk under half as fast would probably fail with one.

**2. A `WRITE` to a damaged block panics its connection, and gets no reply.** Send `CREATE v 40000 4096` and `PROMOTE v`, fill it with random bytes, wait 20 s and stop the server. Find block 10,000's bytes in a `.table` file in the data folder's store/, and flip one bit. Start the server, and send `PROMOTE v` and `WRITE v 10000 4096` with its bytes.
- **Right:** `OK`, or else `ERR down`, which README.md gives for a failing disk. A `READ` or a `TRIM` of that block does get `ERR down`.
- **Seen:** the connection is reset every time, and the log has `task stopped: Panic … damaged_row`. The server goes on running. To the client it looks like a network fault.

### For the owner to decide
1. **One damaged block stops a volume's repairs, though the other copy has it intact.** With the bit of bug 2 flipped on the standby, `SYNC` says `OK same`, so nothing warns of it before a failover. Writing that block again on east doesn't mend it, and `SYNC` then gets `ERR peer_failed`. After east rewrote the whole volume, west stuck at `missing=9216-39999`. With the bit flipped in a changed block of the source, `SYNC` gets `ERR down` and leaves a good standby half-repaired at the same place. A `REVERT` works, but the later blocks never cross. No command removes the bad block or its volume, so the way out is to restore or empty the data folder, with all its other volumes. Should a repair be able to replace a block that can't be read?
2. **A `DISCARD` can be followed by the opposite copy.** East writes `good` and syncs. West takes over, writes `junk` there and is demoted. The operator sends west a `DISCARD` that names east's version, which is `OK`. East's `SYNC` is then `OK received=1`, both copies read `junk`, and there's no fallback. NOTES.md says that a choice is used only in a conflict, but this destroys the very copy that the operator named as the winner. Should that `DISCARD`, or that meeting, be refused?
3. **Syncing many large volumes at once times out.** With 32 volumes of 1,048,576 changed one-byte blocks each, 22 of the standby's 32 `SYNC`s failed before a block had crossed. With 16 volumes, 5 failed. Retries do gain ground. One `STATUS` of such a volume takes 3 to 5 s, and 32 at once took up to 126 s. README.md doesn't say how many to sync at a time.
4. **A mistyped `CREATE` is permanent.** After `CREATE x 8 4` on east and `CREATE x 80 4` on west, `SYNC x` gets `ERR other_shape` and another `CREATE` gets `ERR exists`. East's volume can't be mirrored unless west's whole data folder is replaced. Should a copy that's still blank be replaceable?

## 2027-01-08, after TRIM
I read the code, and ran built servers on real sockets:
- 774 random stories against a model, with writes, trims, cut meetings, writes during a meeting, discards, reverts, releases, kills and restored backups.
- Filled volumes of 1,048,576 blocks, 2 GiB of 512 KiB blocks, 10,000 volumes and a restart, and 30,000 trims of free ranges.
- 500 volumes synced, trimmed and written at once, and 200 with `STET_MEMORY=256M`.
- Odd request lines, a client that hangs up during a `TRIM`, a hand-written caller, and the data folder's size after trims.

Full disks were only simulated, in tests that I didn't commit. I found two bugs.

### Bugs
**1. After a backup is restored, a repair can finish with the copies different, and `OK same` hides it.** This needs a caller whose crash region has bytes that its history doesn't count, which the spec allows. Two of these servers can't cause it between themselves.

Send `CREATE f 8 2`, and then this as a peer. Each `MEET` begins with `MEET f blocks=8 block_size=2 active=true discards=false`.

| Step | Sent | Reply |
|-|-|-|
| The caller writes `aa` to block 6 | `history=a:1 agreed=blank:0 changed=6 writing=- missing=-`, then `BATCH history=a:1 changed=- blocks=6 zeros=-` and `aa` | A plan, and `OK` |
| Stop the server, copy its data folder, and start it | | |
| The caller crashed while writing `XX` there | `history=a:1 agreed=a:1 changed=- writing=6 missing=-`, then the same `BATCH` line and `XX` | A plan, and `OK`. The caller can now forget its region |
| Restore the server from that copy | | |
| They meet | `history=a:1 agreed=a:1 changed=- writing=- missing=-` | **`OK same`** |
| The caller writes `bb` to block 0 | `history=a:1,b:2 agreed=a:1 changed=0 writing=- missing=-`, then `BATCH history=a:1,b:2 changed=- blocks=0 zeros=-` and `bb` | **`OK source=caller copy=partial blocks=0`**, and `OK` |

- **Right:** block 6 is `XX` on both. Rule 4 in NOTES.md says that a repaired copy has exactly what the source had, and README.md says that an old backup gets a full copy.
- **Seen:** the server is whole and lists no block, but reads `aa` in block 6, where the caller has `XX`. No confirmed write is lost, but a failover would change what that block reads, and nothing warns of it.

**2. The room that a `TRIM` frees may not come back until the server is restarted.** On a new server with the default batch, send `CREATE v 524288 4096` and `PROMOTE v`. Write random bytes to the first 262,144 blocks, 4 MiB at a time, and wait 70 s. The data folder has 1,348 MiB. Then send `TRIM v 0 352321536`, which frees 336 MiB.
- **Right:** the folder shrinks by about that much. The ticket says that the room can be reused, and README.md that it comes back "usually within a minute or two".
- **Seen:** it had 1,358 MiB ten minutes later, and 1,007 MiB 90 s after a restart, which ends every volume's turn. Nothing came back in the three other runs of that trim either, including one in which 60 MiB of new writes grew the folder to 1,427 MiB.
- It depends on the range. The first 10% or 25% of the data gave nothing back in five minutes or more, though the standby freed its own room after the `SYNC`. The first half, a quarter from the middle and a scattered 40% all came back within a minute.

### For the owner to decide
These are as README.md or NOTES.md describes, but could hurt a user.
1. **A standby with a full disk can't take the large `TRIM` that would free it** (simulated). With `--batch 2` and six blocks synced, fill west's disk and send east `TRIM web 0 24`. `SYNC` gets `ERR peer_failed` at east and `ERR down` at west, and still does ten minutes later. The first batch has no room for a fallback, and `RELEASE` gets `ERR no_fallback`, since west is still whole. A trim that fits in one batch does cross. Mirrors with equal disks fill up together, so this is likely just when a trim is needed. Should an operator be able to waive a fallback beforehand?
2. **A `TRIM` that frees nothing causes a conflict** if the other copy wrote, which is the open question in NOTES.md. A guest's nightly trim on an old active copy is enough to need a `DISCARD`.
3. **A standby that misses 256 turns gets `ERR conflict`,** though it never took a write. The operator can't tell that from a real conflict by the reply.
4. **Many trims at once delay other volumes.** While 500 volumes each trimmed 4 MiB, a 4-byte write to another waited up to 9 s. With 100 trims of 12 MiB, it waited 3.5 s. Nothing was refused, and as many large writes delayed it longer.
5. **A peer's token can overwrite any standby,** with no `DISCARD`, by presenting the history from its `STATUS` with one made-up turn added. If that takes one batch, there's no fallback either.
