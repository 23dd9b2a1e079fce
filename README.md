# Mirrors Meet Again
A TCP server that keeps one copy of a mirrored volume, and reunites it with the other after an outage. Run one on each of two machines. When they meet, they work out which copy is ahead and which blocks may differ, and send those in resumable batches while the active copy goes on taking writes. If both took writes, they stop for an operator. If the source dies partway, the standby can go back to the copy that it had.

Writes cross only when the mirrors meet, so send `SYNC` as often as you need the standby to catch up.

## Try it
`stet build` writes the server to tmp/main. Then, in bash:

```bash
export TOKENS=operator:operator-example-token,client:client-example-token,peer:peer-example-token
export PEER_TOKEN=peer-example-token
DATA=tmp/east tmp/main --listen 127.0.0.1:7001 --peer 127.0.0.1:7002 &
DATA=tmp/west tmp/main --listen 127.0.0.1:7002 --peer 127.0.0.1:7001 &
sleep 2

ask() (  # ask PORT ROLE REQUEST [LINES OF REPLY]
  exec 3<> "/dev/tcp/127.0.0.1/$1"
  printf 'AUTH %s-example-token\n%b\n' "$2" "$3" >&3
  read -r <&3 && head -n "${4:-1}" <&3
)

# During an outage, both copies are made active, and both take a write.
for port in 7001 7002; do
  ask $port operator 'CREATE web 8 4'
  ask $port operator 'PROMOTE web'
done
ask 7001 client 'WRITE web 0 4\neast'
ask 7002 client 'WRITE web 0 8\nwestwest'
ask 7001 operator 'SYNC web'               # ERR conflict

# The operator gives up west's writes, in favor of east's.
ask 7002 operator 'DEMOTE web'
version() { ask "$1" operator 'STATUS web' | sed 's/ agreed=.*//; s/.*[=,]//'; }
ask 7002 operator "DISCARD web $(version 7002) $(version 7001)"
ask 7001 operator 'SYNC web'               # OK sent=2 copy=partial
ask 7002 client 'READ web 0 4' 2           # OK 4, and then east
kill $(jobs -p)
```

| Setting | Meaning |
|-|-|
| `--listen HOST:PORT` | Where clients and the other mirror connect |
| `--peer HOST:PORT`, `PEER_TOKEN` | The mirror that `SYNC` calls, and the token to show it |
| `--batch BLOCKS` | The most blocks to send at once, or to save in one step of a write, a `TRIM` or a `REVERT`. The default and the limit are 4,096, and a batch never holds over 4 MiB, not counting blocks that are free |
| `TOKENS` | `name:token` pairs. A name is a role, with or without a label, as in `operator-ann`. Make each real token from 16 random bytes |
| `DATA` | The data folder, `data` by default |

Nothing is encrypted, and a token covers every volume, so keep the servers on the hosting team's private network. A server holds up to 10,000 volumes, each of up to 1,048,576 blocks of up to 512 KiB. Volumes can't be resized or removed.

## Commands
A request is a line of words, and the first is `AUTH token`. The reply is `OK …` or `ERR word`, and src/refusal.stet explains each word. The connection closes after `malformed`, `denied` or `down`.

| Role | Request | What it does |
|-|-|-|
| any | `STATUS volume` | Returns this copy's report (below) |
| client | `READ volume block size` | Returns `OK size`, and then that many bytes and a line break. The size is whole blocks, up to 4 MiB |
| client | `WRITE volume block size`, and the bytes | Writes whole blocks to the active copy. A write that's longer than a batch is saved in pieces, so a crash or a refusal can leave part of it. It's refused if the turn ends before its last byte |
| client | `TRIM volume block size` | Frees whole blocks of the active copy, up to the whole volume, and they then read as zeros. No bytes follow. It's refused as a `WRITE` would be, except on a full disk (below) |
| operator | `CREATE volume blocks block_size` | Makes a copy of all zeros, on standby. Send it to both mirrors |
| operator | `PROMOTE volume`, `DEMOTE volume` | Begins or ends a turn as the active copy. **A restart ends the turn too** |
| operator | `SYNC volume` | Meets the peer, and waits for the repair. Returns `OK same`, or `OK sent=N` or `OK received=N` with `copy=partial` or `copy=full`. If it's cut off, send it again to resume |
| operator | `DISCARD volume version winner` | Chooses this standby copy to lose, in place of any earlier choice. It's never the source while that stands, even if it's ahead. `version` has to be the last in its history, and `winner` is the other copy's, as you saw it. The peer isn't called. Its writes are given up only to a history that includes `winner`, so the winner may go on taking writes. **Every history includes `blank:0`,** so naming that lets any copy win |
| operator | `KEEP volume` | Takes that choice back |
| any | `FALLBACK volume` | Returns `OK none`, or `OK version=V replaced=N`. V is the latest version of the whole copy that a half-repaired one can go back to, and N counts the different blocks that batches have brought since |
| operator | `REVERT volume version` | Gives up what the repair brought, and makes the copy its fallback again, whole and on standby. `version` has to be V. The peer isn't called |
| operator | `RELEASE volume version` | Drops the fallback, to make room for the repair. `version` has to be V. The copy stays half-repaired, and keeps no new fallback until it has been whole |

## Freeing blocks
A `TRIM` removes the blocks that are stored in its range, and passes over those that are free already. Only the ones that it frees join `changed`. They cross as `zeros`, and are freed on the other copy too. It's saved in pieces of up to a batch of stored blocks, so a crash or a refusal can leave part of it. Send it again to finish.

- **It counts as a write even if it frees nothing,** since the other copy may have data there. So it can cause a conflict. Between two repairs, all such trims together add at most one spare block to `changed`, and during one, at most one for each batch.
- **It works on a full disk,** where a `WRITE` gets `ERR down`, by using the room that the store holds back. If that's gone too, it gets `ERR down`.
- **The room comes back by itself,** while requests are served. Every 30 s, if 8 MiB or more has been freed, the server has its store rewrite the files that held it. That took 2 s in a folder of 1 GiB. It can mean rewriting every file, so the server then waits four times as long as it took before the next. After heavy writes all over 3 GiB, that was nearly seven minutes. The other copy's room comes back only once its repair has ended, since a fallback keeps those blocks until then.
- **What stays in use** is under 8 MiB of freed blocks for the whole server, a mark of about 40 bytes for each block that was trimmed, and the room that the store holds back, which is up to 350 MB. Old bytes that a write replaced aren't counted as freed, and the store drops those as it merges its files.
- **Time.** Freeing a stored block takes about as long as writing it did, which is 11 s for 1 GiB of 4 KiB blocks. Blocks of a few bytes take nearly three times as long to free as to write.

## How mirrors meet
Any program with a peer's token can be the caller. It presents its report:

    MEET web blocks=8 block_size=2 active=true discards=false history=a:2,b:5 agreed=a:2 changed=1,3 writing=6-7 missing=-

| Field | Meaning |
|-|-|
| `discards` | The winner that a `DISCARD` named, or else `false` |
| `history` | The last *version* of each turn that had a write, oldest first. A version is the turn's unique id and a write's number, which goes on rising from turn to turn. A new volume is at `blank:0` |
| `agreed` | The latest version that the other copy is known to have reached |
| `changed` | The blocks written or freed since then, as ascending ranges, or `-` for none |
| `writing` | The regions of writes that never finished |
| `missing` | The blocks that a repair has yet to bring. A copy with any is half-repaired |

A report is malformed if its history goes past `agreed` and it lists no block, or if its history ends there and `changed` has a block that's in neither `writing` nor `missing`.

A caller may end the line with `server=` and an id. A mirror sends one that it makes at random each time it starts. If its own comes back, by whatever address or relay, the `MEET` and the `SYNC` get `ERR self_peer`, and nothing changes. A build from before this field can't read it, so until both mirrors are upgraded, send `SYNC` to the older one.

The server answers `OK same`, an `ERR`, or a plan. The source is the copy that's whole, isn't chosen to lose, and has a history that includes the other's latest version or the winner that the other names. So it may be behind. If there's none, the meeting is refused and nothing changes. An older build may still make its own chosen copy the source, so upgrade that mirror before you send it a `DISCARD`. The copy is partial, of the blocks that either report lists, if each history includes the other's agreed version. Otherwise it's full, as for a new disk or an old backup.

    OK source=caller copy=partial blocks=1,3,6-7

The source then sends batches, and the target answers each with `OK` once it's on disk, until no block is left.

    BATCH history=a:2,b:6 changed=0 blocks=0-1,3,6-7 zeros=7

A batch is read at one moment, and `history` is the source's at that moment. `changed` is what the source wrote since its report or its previous batch, and is added to the plan. The bytes of `blocks`, apart from `zeros`, follow the line directly. The target is untouched until the first batch, so a repair that fits in one never leaves it half-repaired, unless its zeros erase over 32 MiB. Those are saved in several steps.

**Waiting.** A mirror gives up on a peer that's silent for a minute, or for five if it was the one called. A batch's zeros can take longer than that to save, so the target sends the line `WAIT` between their steps, and the source just goes on waiting. It's sent only to a peer that has said it can read it. A caller says so by an id that begins with `waits_`. A server that's the source says so to such a caller, by ending its plan with `waits=true`. Other callers, and older builds, hear nothing until the `OK`.

A batch that has arrived is saved to its end, even if its connection breaks. A new meeting for that volume waits for it, with `WAIT` lines before the plan if its caller reads them, and then goes on from there.

### Bytes that no write counts
A repair leaves both copies the same, with one limit: mirrors compare histories and maps, and never bytes. A caller's crash region may hold torn bytes that its history doesn't count. If those cross with no new version, and the server is then restored from a backup from before that, nothing in either report shows it. They meet as `OK same`, or make a partial repair, and that block still differs.

To avoid that, **a caller counts a write for such bytes as it sends them.** Its batch has a new version, and lists those blocks in `changed`. A backup from before it then gets a full copy. Two of these servers can't meet this limit between themselves, since each counts every byte that it stores.

    MEET … history=a:1 agreed=a:1 changed=- writing=6 missing=-
    BATCH history=a:2 changed=6 blocks=6 zeros=-

## If the source dies during a repair
When a batch leaves a whole copy half-repaired, the server keeps that copy as its *fallback*. That stays the same through restarts and later meetings, until the copy is whole again. Nothing reverts by itself. With east gone for good, an operator sends this to west:

    PROMOTE web       ERR half_repaired
    FALLBACK web      OK version=a:7 replaced=2
    REVERT web a:7    OK
    PROMOTE web       OK

West then has the bytes that it had at `a:7`, and lacks whatever east wrote later. If east does come back after west has taken a write, `SYNC` says `ERR conflict`, and a `DISCARD` chooses between them.

- **Its report** is as before the repair, but with `discards=false`, so writes that the repair was discarding are back. If a batch came with the fallback's own version, `writing` also lists the blocks that its meeting planned, since the source may have forgotten those crash regions. So it does for a source that was behind the fallback, if it had reached the fallback's `agreed`.
- **Later meetings** treat it as a restored backup, so the next repair may be a full one. A batch gets `ERR stale` while a `REVERT` runs, and afterward if its meeting began before that ended. So does a `RELEASE` while it runs.
- **If a `REVERT` is cut off,** the copy is either reverted, or still half-repaired with the same fallback and perhaps a lower N. Send it again, or `SYNC` instead.
- **There's no fallback** for a repair that a build from before this feature began, and such a build can't open the data while it holds one. A build from before `TRIM` can't while it holds one of a copy that had trimmed blocks.

**Room.** A fallback takes the room of the written blocks that were replaced, and a batch is refused if there's none to keep them. Once it ends, that room comes back as a `TRIM`'s does. `RELEASE` works on a full disk. A small `REVERT` does too, but for a large one **have 1.5 times N blocks free,** besides the room that the store holds back. With less it may stop with `ERR down`, and goes on from there when it's sent again.

**Time.** A repair that's saved in one step keeps nothing. A longer one writes the blocks that it replaces as well, and takes up to about twice as long. The exception is one that mostly erases written blocks, as from a new disk. That used to write almost nothing, so it takes three to five times as long, or about as long as sending those blocks would.

## Damaged blocks
A server finds that a block is damaged on its disk only when it reads, replaces or frees it. The request then gets `ERR down` and never a wrong byte, and the log says `volume NAME's stored data is damaged`. If the damage is at the other mirror, `SYNC` gets `ERR peer_failed`, and that mirror's log has the line. A long request may have saved its earlier pieces.

- **Nothing mends it,** not even writing it again. Small blocks that are stored beside it are lost with it.
- **It can stop that volume's repairs,** on either copy, and leave the standby half-repaired. In time it can stop all of that server's writes, and keep freed room from coming back, since the store can't merge a damaged file.
- **`OK same` doesn't look for it.** To check a copy, `READ` all of it.

**To recover from the other copy,** replace the damaged server's whole data folder:
1. For each of its volumes, `DEMOTE` it there and `SYNC`, so that the other mirror has every write, and `PROMOTE` it on the other if it's needed.
2. If the damage stops a `SYNC` from the damaged copy, `REVERT` the other if it's half-repaired, and `PROMOTE` it. Then `READ` every block that you can from the damaged copy, and `WRITE` it to the other. The rest keep the other's older bytes.
3. Once the other mirror has a whole copy of every volume, stop the damaged server, move its data folder aside, and start it. `CREATE` each volume again and `SYNC` it, which is a full copy.

## Busy clients
When a repair isn't gaining on the writes, the source slows that volume's writes. They may add one block to what the repair has left for every two that it sends, and a burst may add two batches more. Writes that stay within that aren't held. A piece of a write that doesn't waits until the repair has made room or the meeting has ended, but never for more than 1.5 s. It then goes ahead, and is refused only if its turn has ended meanwhile. Reads, operators' requests and other volumes aren't held. A `TRIM` is held in the same way, by the blocks that it adds to `changed` and not by its range.

**The limit.** Each client can still land one piece every 1.5 s, where a piece is its write or one batch, whichever is smaller. A repair ends if batches cross at twice that total, and fewer than a batch of such blocks land while one crosses. For four clients that write 1 MiB at a time, that takes about 5.4 MiB/s. A slower link or more clients can keep the standby half-repaired until they ease off.

## What's proved
These rules are about the decision and about what a server stores, one step at a time. That a whole repair leaves both copies the same is only tested, and doesn't hold for [bytes that no write counts](#bytes-that-no-write-counts) once a backup is restored. They all share these limits:
- They take the other mirror's report, plan and batches at their word. Mirrors compare histories and maps, and never bytes.
- They assume that Stet's store keeps the rows that it's given. A step that they say is accepted can still get `ERR down` from a full or failing disk.
- The rules about a batch's bytes and about fallbacks are proved for data that this build began, and assumed of older data.

**Choosing what to copy**
- **No loss without a choice.** No plan overwrites a copy whose latest write the source lacks, unless that copy alone was chosen to lose, and the source's history includes the winner that was named.
- **A chosen copy is never the source.** No plan that this server makes has one as its source. No batch is read from one, and a meeting that began while this copy was chosen doesn't make it the source, whatever plan the peer answers with.
- **No history loses its latest write,** except to a history that includes that winner, or by going back to its fallback. This is also checked after every change to the store.
- **A choice is used once.** It names the copy's current version, can't stand while the copy is active, outlasts a refused batch, and ends with the first batch that lands. Recording how far the other copy has got doesn't end it, and nor does finishing a meeting at an earlier version.
- **No needless stop.** If a whole copy that isn't chosen can replace a standby of its size without a loss, or as its winner, the decision doesn't stop for an operator.
- **The right blocks.** A partial plan has exactly the blocks that the two reports list, and a full one has them all. Neither side begins a repair that leaves out a block of its own report.
- **`OK same`** is decided exactly when the copies are of one size, each has the other's latest write, and neither lists a crash region or a missing block.
- **A true report.** Its size, history, agreed version, missing blocks, choice and whether it's active are the stored ones. Its `changed` and `writing`, and that the other mirror accepts it, are only tested.
- **No meeting with itself.** A server refuses a caller that presents the server's own id. That its own calls carry that id is only tested.

**Repairs**
- **No repair over a newer write.** An active copy takes no batch. Nor does one that has taken a write or another meeting's batch since this meeting last saw it. Only an operator's choice lets a batch take a copy back in time.
- **No repair against another, or against a `REVERT`.** A batch is refused if the server has it on record that a `REVERT` is running, or that the copy has become a source or ended a `REVERT` since the meeting began. A source is put on record before it reads a batch. The rest of that record keeping is only tested.
- **No half-repaired source.** A copy that lists missing blocks is never a plan's source, and is never active. No batch and no read comes from it.
- **No missing block is forgotten.** A block that's planned, or that the source says it rewrote, stays listed through every batch that doesn't bring it. Only a batch or a `REVERT` changes that list.
- **The right bytes.** A batch has the source's bytes, and the target saves each block in its place. If the plan and the batch's `changed` had every block that differed, then every block that still differs afterward is listed as missing.
- **A repair holds only its own volume's writes.** All volumes still share one disk, so they can slow each other.

**Reads, writes and trims**
- **Reads and writes.** Each piece of a write puts its bytes in its own blocks and no others, and a read returns the stored bytes.
- **Trims.** A piece of a `TRIM` is accepted exactly if its turn is still running and a write number is left, and it counts as a write. It frees every block of its part of the range, and changes no other. It marks just the blocks that it frees, or one at most if it frees none.
- **No block changes unnoticed.** On an active copy, a block changes only by a write or a trim that the history counts, and is then marked as changed. On a standby, it changes only by a batch or a `REVERT`.
- **Marks and crash regions stay** until the agreed version reaches them, or the copy takes a batch or is reverted. A write or a trim may also end a crash region. That those steps drop only the right ones is only tested.

**Fallbacks**
- **A whole copy to go back to.** A copy gets a fallback exactly when it stops being whole, with the history and the bytes that it had. Nothing alters those while the fallback lasts. A batch ends it only by making the copy whole. That nothing else ends it, but a finished `REVERT` or a `RELEASE`, is only tested.
- **Never a mix.** A finished `REVERT` leaves the copy whole, on standby and with no choice, and with the fallback's history, agreed version and every one of its blocks. Until then, each block that it has changed is listed as missing.
- **Only the fallback that was named.** A step of a `REVERT`, or a `RELEASE`, is accepted exactly if it names the fallback's version, though a `RELEASE` is refused while a `REVERT` runs. A `RELEASE` changes no block, and leaves the copy's history and missing blocks as they are.

**Turns and roles**
- A server doesn't listen until it has ended every volume's turn.
- Only an operator's request can promote a copy, choose one to lose, revert one or release its fallback, and only a client's can write or trim.

## What's only tested
- That a report or a batch gathers every marked block, that a report gathers every crash region, and that the two reports then list every block that differs. So it's only tested that a whole repair leaves the same bytes in both copies, within the limit on bytes that no write counts. Random stories of writes, conflicts, delayed batches and restored backups are checked against a model.
- That a source moves its agreed version only as far as the target confirms, that a write in the middle of a meeting still crosses, and that `OK same` ends a choice on both copies.
- That a meeting puts the proved steps together rightly, and that a batch which is saved in several steps has the same effect.
- That slowing holds no piece for over 2 s, ends with its meeting, loses no write, and spares the writes that a repair outruns.
- That a repair ends, even with busy clients, zeros that take minutes to save, a cut meeting that's still saving them, or a source whose disk is full or fails to sync.
- That overlapping meetings never leave both copies half-repaired, even if a batch is still being saved, or has failed to sync, when its copy becomes a source.
- That a reverted copy's `changed` and `writing` are as described above, and that the next repair after a `REVERT`, finished or cut off, leaves both copies the same. The random stories revert and release too.
- That a `REVERT` ends, and holds up under crashes, disk faults, and other requests at the same time. What `FALLBACK` answers, that a fallback's room is freed, and what a full disk refuses.
- That the pieces of a write or a `TRIM` add up to it, and land only in the turn that it began in.
- That a repair after a `TRIM`, whole or cut off, leaves both copies the same, even if a `REVERT` came between. That trims which free nothing share one spare block, what a `TRIM` costs, that its room comes back, and that it works on a full disk, which was only simulated.
- That reports, plans and batches read back from their text.
- That confirmed writes, trims and batches survive crashes, power cuts and disk faults, and that repairs resume. One and two servers are run under simulated faults.
- That a request which meets a damaged block gets `ERR down` and no wrong byte, and the last step of recovering from one.
- The protocol, signing in, the other commands' roles, and that each command calls the right function.
- The largest sizes, by the scripts in test/ and slow/. On four cores, a full 4 GiB volume crossed to a blank copy in 47 to 73 s, with each server under 200 MB. Measured by hand, crossing over a filled copy took 144 s and 240 MB, where it took 85 s and 190 MB with no fallback. Reverting 3.8 GiB of that took 111 s and 275 MB. Trimming a full 4 GiB volume took 46 s and 180 MB, and the repair after it 91 s and 210 MB. Four trimmed volumes of 2 GiB crossed at once in 140 s.

## The code
| In src/ | Job |
|-|-|
| history, block_map, shape, report, batch | The values that mirrors exchange, and their text |
| plan | The decision |
| mirror | One copy's record, and the rules for changing it |
| state, repair, fallback | The stored tables, the two ends of a repair, and the copy that's kept during one. Nothing here uses the network |
| store_rules | What every change to those tables is proved to follow |
| request, access, talk, live | A connection, and its commands |
| meeting, peer | The conversation between mirrors |
| direction | What keeps two repairs from going opposite ways, and a repair or a `RELEASE` from going against a `REVERT`. It also has a new meeting wait for a batch that's being saved |
| sweeper | What removes the fallbacks that have ended, and gives back the room of freed blocks |
| pace | What slows writes and trims for a repair |
