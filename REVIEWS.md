# Reviews

## 2027-01-08, after TRIM
I read the code, and ran built servers on real sockets:
- 774 random stories against a model, with writes, trims, cut meetings, writes during a meeting, discards, reverts, releases, kills and restored backups.
- Filled volumes of 1,048,576 blocks, 2 GiB of 512 KiB blocks, 10,000 volumes and a restart, and 30,000 trims of free ranges.
- 500 volumes synced, trimmed and written at once, and 200 with `STET_MEMORY=256M`.
- Odd request lines, a client that hangs up during a `TRIM`, a hand-written caller, and the data folder's size after trims.

Full disks were only simulated, in tests that I didn't commit. I found two bugs.

### Bugs
**1. After a backup is restored, a repair can finish with the copies different, and `OK same` hides it.** This needs a caller whose crash region has bytes that its history doesn't count, which the spec allows. Two of these servers can't cause it between themselves.

Send `CREATE f 8 2`, and then this as a peer. Each `MEET` begins with `MEET f blocks=8 block_size=2 active=true discards=false`.

| Step | Sent | Reply |
|-|-|-|
| The caller writes `aa` to block 6 | `history=a:1 agreed=blank:0 changed=6 writing=- missing=-`, then `BATCH history=a:1 changed=- blocks=6 zeros=-` and `aa` | A plan, and `OK` |
| Stop the server, copy its data folder, and start it | | |
| The caller crashed while writing `XX` there | `history=a:1 agreed=a:1 changed=- writing=6 missing=-`, then the same `BATCH` line and `XX` | A plan, and `OK`. The caller can now forget its region |
| Restore the server from that copy | | |
| They meet | `history=a:1 agreed=a:1 changed=- writing=- missing=-` | **`OK same`** |
| The caller writes `bb` to block 0 | `history=a:1,b:2 agreed=a:1 changed=0 writing=- missing=-`, then `BATCH history=a:1,b:2 changed=- blocks=0 zeros=-` and `bb` | **`OK source=caller copy=partial blocks=0`**, and `OK` |

- **Right:** block 6 is `XX` on both. Rule 4 in NOTES.md says that a repaired copy has exactly what the source had, and README.md says that an old backup gets a full copy.
- **Seen:** the server is whole and lists no block, but reads `aa` in block 6, where the caller has `XX`. No confirmed write is lost, but a failover would change what that block reads, and nothing warns of it.

**2. The room that a `TRIM` frees may not come back until the server is restarted.** On a new server with the default batch, send `CREATE v 524288 4096` and `PROMOTE v`. Write random bytes to the first 262,144 blocks, 4 MiB at a time, and wait 70 s. The data folder has 1,348 MiB. Then send `TRIM v 0 352321536`, which frees 336 MiB.
- **Right:** the folder shrinks by about that much. The ticket says that the room can be reused, and README.md that it comes back "usually within a minute or two".
- **Seen:** it had 1,358 MiB ten minutes later, and 1,007 MiB 90 s after a restart, which ends every volume's turn. Nothing came back in the three other runs of that trim either, including one in which 60 MiB of new writes grew the folder to 1,427 MiB.
- It depends on the range. The first 10% or 25% of the data gave nothing back in five minutes or more, though the standby freed its own room after the `SYNC`. The first half, a quarter from the middle and a scattered 40% all came back within a minute.

### For the owner to decide
These are as README.md or NOTES.md describes, but could hurt a user.
1. **A standby with a full disk can't take the large `TRIM` that would free it** (simulated). With `--batch 2` and six blocks synced, fill west's disk and send east `TRIM web 0 24`. `SYNC` gets `ERR peer_failed` at east and `ERR down` at west, and still does ten minutes later. The first batch has no room for a fallback, and `RELEASE` gets `ERR no_fallback`, since west is still whole. A trim that fits in one batch does cross. Mirrors with equal disks fill up together, so this is likely just when a trim is needed. Should an operator be able to waive a fallback beforehand?
2. **A `TRIM` that frees nothing causes a conflict** if the other copy wrote, which is the open question in NOTES.md. A guest's nightly trim on an old active copy is enough to need a `DISCARD`.
3. **A standby that misses 256 turns gets `ERR conflict`,** though it never took a write. The operator can't tell that from a real conflict by the reply.
4. **Many trims at once delay other volumes.** While 500 volumes each trimmed 4 MiB, a 4-byte write to another waited up to 9 s. With 100 trims of 12 MiB, it waited 3.5 s. Nothing was refused, and as many large writes delayed it longer.
5. **A peer's token can overwrite any standby,** with no `DISCARD`, by presenting the history from its `STATUS` with one made-up turn added. If that takes one batch, there's no fallback either.
