# Mirrors Meet Again
This is a TCP server for a hosting team that keeps two copies of a customer's volume, on two machines. Each machine runs one server, which is called a *mirror*. One copy is *active* and takes the writes, and the other is on *standby*.

After an outage, an operator sends `SYNC` to reunite them. The mirrors work out which copy is ahead and which blocks may differ. That copy is the *source*, and it repairs the other, the *target*, by sending those blocks in batches while writes go on. A repair that's cut off can be resumed, or the target can go back to the copy that it had. If both copies took writes, the mirrors stop until an operator chooses between them.

Writes cross only when the mirrors meet, so send `SYNC` as often as you need the standby to catch up. Read the [limits](#limits) and [what's proved](#whats-proved) before you rely on it.

## Try it
Run `stet build`, which writes the server to tmp/main. Then run this in bash. It starts two mirrors, east and west, and repairs west after an outage.

```bash
export TOKENS=operator:operator-example-token,client:client-example-token,peer:peer-example-token
export PEER_TOKEN=peer-example-token
folder=$(mktemp -d)
east=7001 west=7002

start() {  # start PORT PEER_PORT
  DATA=$folder/$1 tmp/main --listen 127.0.0.1:$1 --peer 127.0.0.1:$2 >> $folder/$1.log 2>&1 &
  sleep 2
}

ask() (  # ask PORT ROLE REQUEST [LINES OF REPLY]
  exec 3<> "/dev/tcp/127.0.0.1/$1"
  printf 'AUTH %s-example-token\n%b\n' "$2" "$3" >&3
  read -r <&3 && head -n "${4:-1}" <&3
)

# Both mirrors get a volume of eight 4-byte blocks, and east's copy is made active.
start $east $west
start $west $east
ask $east operator 'CREATE web 8 4'        # OK
ask $west operator 'CREATE web 8 4'        # OK
ask $east operator 'PROMOTE web'           # OK

# West goes down, and east takes a write to two blocks.
kill $! && wait $!
ask $east client 'WRITE web 0 8\nnew data' # OK
ask $east operator 'SYNC web'              # ERR peer_failed

# West comes back, and gets just the blocks that it missed.
start $west $east
ask $east operator 'SYNC web'              # OK sent=2 copy=partial
ask $west client 'READ web 0 8' 2          # OK 8, and then: new data
```

If both copies take writes, `SYNC` overwrites neither until an operator chooses. Go on in the same shell to see that.

```bash
ask $west operator 'PROMOTE web'           # OK
ask $west client 'WRITE web 0 4\nwest'     # OK
ask $east client 'WRITE web 0 4\neast'     # OK
ask $east operator 'SYNC web'              # ERR conflict

# The operator gives up west's write, and names the version of each copy that they looked at.
version() { ask "$1" operator 'STATUS web' | sed 's/ agreed=.*//; s/.*[=,]//'; }
ask $west operator 'DEMOTE web'            # OK
ask $west operator "DISCARD web $(version $west) $(version $east)"  # OK
ask $east operator 'SYNC web'              # OK sent=1 copy=partial
ask $west client 'READ web 0 4' 2          # OK 4, and then: east

kill $(jobs -p) && wait && rm -r $folder
```

## Settings
| Setting | Meaning |
|-|-|
| `--listen HOST:PORT` | Where clients and the other mirror connect |
| `--peer HOST:PORT`, `PEER_TOKEN` | The mirror that `SYNC` calls, and the token to show it |
| `--batch BLOCKS` | The most blocks to send at once, or to save in one step of a write, a `TRIM` or a `REVERT`. The default and the limit are 4,096, and a batch never holds over 4 MiB, not counting blocks that are free |
| `TOKENS` | `name:token` pairs. A name is a role, with or without a label, as in `operator-ann`. Make each real token from 16 random bytes |
| `DATA` | The data folder, `data` by default |

A server exits with code 2 for a bad setting, 3 if another server is using its data folder, 4 if it finds that folder damaged as it starts, and 1 for any other failure.

## Words used here
| Word | Meaning |
|-|-|
| Turn | One period as the active copy, from a `PROMOTE` to a `DEMOTE` or a restart |
| Version | The volume as it was just after one write. It's written as the turn's unique id and the write's number, as in `a:7`. The numbers go on rising from turn to turn, and a new volume is at `blank:0` |
| History | The last version of each turn that had a write, oldest first. A history *includes* every version that its copy has been through |
| Crash region | The blocks of a write that began and never finished |
| Meeting | One conversation between the mirrors about one volume. The *caller* presents a *report* on its copy, the other answers with a *plan*, and the repair follows |
| Batch | The blocks that cross together in a repair. The target saves a batch in one *step*, or in several if it erases a lot |
| Piece | The part of a long `WRITE` or `TRIM` that's saved at once |
| Half-repaired | A copy that has taken some of a repair's batches and lacks the rest. It can't be read, promoted or copied from. Any other copy is *whole* |
| Fallback | The whole copy that a half-repaired one was before its repair |
| Store | The database in a server's data folder. It holds back up to 350 MB of the disk, for use when the rest is full |

## Commands
A request is a line of words, and the first request on a connection is `AUTH token`. The token decides the connection's role. A reply begins with `OK`, or is one of the [errors](#errors). In a request, `block` is the number of the first block, and `size` is in bytes.

| Role | Request | What it does |
|-|-|-|
| any | `STATUS volume` | Returns this copy's [report](#how-mirrors-meet) |
| client | `READ volume block size` | Returns `OK size`, and then that many bytes and a line break. The size is whole blocks, up to 4 MiB |
| client | `WRITE volume block size`, and the bytes | Writes whole blocks to the active copy. A write that's longer than a batch is saved in pieces, so a crash or a refusal can leave part of it. It's refused if the turn ends before its last byte |
| client | `TRIM volume block size` | Frees whole blocks of the active copy, up to the whole volume, and they then read as zeros. No bytes follow. It's refused as a `WRITE` would be, except [on a full disk](#freeing-blocks) |
| operator | `CREATE volume blocks block_size` | Makes a copy of all zeros, on standby. Send it to both mirrors |
| operator | `PROMOTE volume`, `DEMOTE volume` | Begins or ends a turn as the active copy. **A restart ends the turn too** |
| operator | `SYNC volume` | Meets the other mirror, and waits for the repair. Returns `OK same` if there was nothing to copy. Otherwise it returns `OK sent=N` or `OK received=N`, where N counts blocks, and then `copy=partial` or `copy=full`. If it's cut off, send it again to resume |
| operator | `DISCARD volume version winner` | Chooses this standby copy to lose, in place of any earlier choice. It's never the source while the choice stands, even if it's ahead. `version` has to be the last in its history, and `winner` is the other copy's latest version, as you saw it. The peer isn't called. Its writes are given up only to a history that includes `winner`, so the winner may go on taking writes. **Every history includes `blank:0`,** so naming that lets any copy win |
| operator | `KEEP volume` | Takes that choice back |
| any | `FALLBACK volume` | Returns `OK none`, or `OK version=V replaced=N`. V is the latest version of the whole copy that a half-repaired one can go back to, and N counts the different blocks that batches have brought since |
| operator | `REVERT volume version` | Gives up what the repair brought, and makes the copy its fallback again, whole and on standby. `version` has to be V. The peer isn't called |
| operator | `RELEASE volume version` | Drops the fallback, to make room for the repair. `version` has to be V. The copy stays half-repaired, and keeps no new fallback until it has been whole |

### Errors
A refusal is `ERR` and one of these words. The connection closes after `malformed`, `denied` or `down`.

| Word | Meaning |
|-|-|
| `malformed` | The line isn't part of the protocol |
| `denied` | The token is wrong, or its role may not send this request |
| `no_volume` | No volume has that name. After a `SYNC`, it may be the other mirror that lacks it |
| `exists` | A volume already has that name |
| `too_many` | The server has as many volumes as it may hold, or the volume has used up its write numbers |
| `unaligned` | The size is zero, or isn't a whole number of blocks |
| `out_of_range` | A block is past the end of the volume |
| `too_large` | A `READ` asks for more than 4 MiB |
| `standby` | This copy isn't active, or the turn that the write began in has ended |
| `other_shape` | The two copies differ in their number of blocks or in their block size |
| `conflict` | Neither copy may replace the other, since each either lacks the other's writes or is chosen to lose. An operator has to choose with `DISCARD`, or take a choice back with `KEEP` |
| `half_repaired` | A copy that's partway through a repair would have to be used. Finish the repair with `SYNC`, or undo it with `REVERT` |
| `active` | The copy that would be overwritten or discarded is active, so `DEMOTE` it first |
| `stale` | The copy has changed since the plan was made, isn't at the version that was named, or is being reverted. Look at it again, and send the request again |
| `no_fallback` | The copy is whole, or has kept nothing to go back to |
| `no_peer` | The server was started without `--peer` |
| `self_peer` | The call to the other mirror came back to the server that made it |
| `peer_failed` | The call to the other mirror failed, perhaps partway through a repair. The log says why |
| `down` | The server is overloaded, or its disk is full, failing or damaged. The change may or may not have been saved |

## Limits
- **Sizes are bounded.** A server holds up to 10,000 volumes, each of up to 1,048,576 blocks of up to 512 KiB.
- **A mistyped `CREATE` is permanent.** A volume can't be resized or removed, short of replacing the server's whole data folder. If the two copies differ in size, every `SYNC` of that volume gets `ERR other_shape`.
- **Nothing is encrypted, and a token covers every volume,** so keep the servers on the hosting team's private network.
- **A peer's token can overwrite any standby, with no `DISCARD`.** A server believes a caller's report, so the caller only has to present the standby's own history with one more turn.
- **A standby that misses 256 turns gets `ERR conflict`, though it took no write.** A history keeps only its latest 256 turns that had a write. It then takes a `DISCARD` to repair the standby, and a winner that's as old has to be named again.
- **A standby with a full disk can't take a `TRIM` that needs several batches.** The first batch has to keep a fallback, and there's no room for one. `RELEASE` doesn't help, since the copy is still whole. A `TRIM` that fits in one batch, and erases no more than 32 MiB, does cross.
- **Many trims or large `SYNC`s at once delay other requests, and the `SYNC`s may time out.** While 500 volumes each trimmed 4 MiB, a small write to another waited up to 9 s. When 16 volumes with a million changed blocks each were synced at once, 5 of the `SYNC`s failed. Sending them again goes on from where they stopped.
- **Mirrors compare histories and lists of blocks, and never bytes.** So `OK same` doesn't notice [damaged blocks](#damaged-blocks), or [bytes that no write counts](#bytes-that-no-write-counts).
- **A repair over a slow link may not end** while [busy clients](#busy-clients) keep writing.

## Freeing blocks
A `TRIM` removes the blocks that are stored in its range, and passes over those that are free already. Only the ones that it frees are listed as changed. The next repair sends them as zeros, with no bytes, and they're freed on the other copy too. It's saved in pieces of up to a batch of stored blocks, so a crash or a refusal can leave part of it. Send it again to finish.

- **It counts as a write even if it frees nothing,** since the other copy may have data there. So it can cause a conflict. A report with a new write has to list a block, so such a trim may list a spare one as changed. Between two repairs, all such trims together add at most one block. During a repair, they add at most one for each batch.
- **It works on a full disk,** where a `WRITE` gets `ERR down`, by using the room that the store holds back. If that's gone too, it gets `ERR down`.
- **The room comes back by itself,** while requests are served. Every 30 s, if 8 MiB or more has been freed, the server has its store rewrite the files that held it. That took 2 s in a folder of 1 GiB. It can mean rewriting every file, so the server then rests for four times as long as the rewrite took. After heavy writes all over 3 GiB, that rest was nearly seven minutes. The other copy's room comes back only once its repair has ended, since a fallback keeps those blocks until then.
- **Some room stays in use.** That's under 8 MiB of freed blocks for the whole server, about 40 bytes for each block that was trimmed, and the room that the store holds back. Old bytes that a write replaced aren't counted as freed, and the store drops those as it merges its files.
- **Freeing a stored block takes about as long as writing it did,** which is 11 s for 1 GiB of 4 KiB blocks. Blocks of a few bytes take nearly three times as long to free as to write.

## How mirrors meet
`SYNC` does all of this for you, but any program with a peer's token can be the caller. It begins by presenting its report, which has the same fields as the reply to `STATUS`:

    MEET web blocks=8 block_size=2 active=true discards=false history=a:2,b:5 agreed=a:2 changed=1,3 writing=6-7 missing=-

| Field | Meaning |
|-|-|
| `blocks`, `block_size` | The volume's size |
| `active` | Whether this copy is taking writes |
| `discards` | The winner that a `DISCARD` named, or else `false` |
| `history` | The copy's history, or `-` if it has had no write |
| `agreed` | The latest version that the other copy is known to have reached |
| `changed` | The blocks written or freed since then, as ascending ranges, or `-` for none |
| `writing` | Its crash regions |
| `missing` | The blocks that a repair has yet to bring. A copy with any is half-repaired |

The history and the lists have to tell the same story, or the report is malformed. If the history goes past `agreed`, the report has to list at least one block. If it ends at `agreed`, every block in `changed` has to be in `writing` or `missing` too.

A caller may end the line with `server=` and an id. A mirror sends one that it makes at random each time it starts. If a server is presented with its own id, by whatever address or relay, the `MEET` and the `SYNC` get `ERR self_peer`, and nothing changes.

The server answers with `OK same`, an `ERR`, or a plan that names the source and the blocks to send.

- **The source** has to be whole, and not chosen to lose. Its history has to include the other copy's latest version, or else the winner that the other copy's `DISCARD` named, so a winner may be behind the copy that it replaces. If neither copy qualifies, the meeting is refused and nothing changes.
- **The copy is partial** if each history includes the other's agreed version, and then covers the blocks that either report lists. Otherwise it's full, as for a new disk or an old backup.

A plan looks like this:

    OK source=caller copy=partial blocks=1,3,6-7

The source then sends batches, and the target answers each with `OK` once it's on disk, until no block is left.

    BATCH history=a:2,b:6 changed=0 blocks=0-1,3,6-7 zeros=7

A batch is read at one moment, and `history` is the source's at that moment. `changed` is what the source wrote since its report or its previous batch, and is added to the plan. The bytes of `blocks`, apart from `zeros`, follow the line directly. The target is untouched until the first batch, so a repair that fits in one never leaves it half-repaired, unless its zeros erase over 32 MiB. Such a batch is saved in several steps.

### Waiting
A mirror that called gives up on a peer that's silent for a minute, and one that was called gives up after five. A batch's zeros can take longer than that to save, so the target sends the line `WAIT` between steps, and the source then starts its timeout afresh.

`WAIT` is sent only to a peer that has said that it can read it. A caller says so with an id that begins with `waits_`. A server that's the source says so to such a caller by ending its plan with `waits=true`. Any other peer hears nothing until the `OK`.

A batch that has arrived is saved to its end, even if its connection breaks. A new meeting for that volume waits for it, with `WAIT` lines before the plan if its caller reads them, and then goes on from there.

### Bytes that no write counts
This only concerns you if you write a caller of your own. It can't happen between two of these servers, since each counts every byte that it stores as part of a write.

Suppose that a caller crashed in the middle of a write, and its crash region holds torn bytes that its history doesn't count. It sends those bytes to the server, with no new version. If the server is then restored from an earlier backup, neither report shows that it has lost them. The two meet as `OK same`, or make a partial repair, and that block still differs.

To avoid that, **a caller counts a write for such bytes as it sends them.** Its batch then has a new version, and lists those blocks in `changed`, so an earlier backup gets a full copy:

    MEET … history=a:1 agreed=a:1 changed=- writing=6 missing=-
    BATCH history=a:2 changed=6 blocks=6 zeros=-

## If the source dies during a repair
When a batch leaves a whole copy half-repaired, the server keeps the copy as it was, as its fallback. The fallback stays the same through restarts and later meetings, until the copy is whole again. Nothing reverts by itself. With east gone for good, an operator sends this to west:

    PROMOTE web       ERR half_repaired
    FALLBACK web      OK version=a:7 replaced=2
    REVERT web a:7    OK
    PROMOTE web       OK

West then has the bytes that it had at `a:7`, and lacks whatever east wrote later. If east does come back after west has taken a write, `SYNC` says `ERR conflict`, and a `DISCARD` chooses between them.

- **A reverted copy has the report that it had before the repair,** except that any `DISCARD` is forgotten. So if the repair was discarding this copy's own writes, they're back.
- **It may also list more crash regions.** A source forgets its own crash regions once a batch is confirmed, so after a `REVERT` neither copy would know that those blocks may differ. Usually the next repair is a full one, which covers them. It might not be if the source was at the fallback's own version, or was behind it and had reached the fallback's `agreed`. After a batch from such a source, the reverted copy lists all the blocks of that meeting's plan in `writing`.
- **Later meetings treat it as a restored backup,** so the next repair may be a full one.
- **A batch gets `ERR stale` while a `REVERT` runs,** and afterward too if its meeting began before the `REVERT` ended. A `RELEASE` also gets `ERR stale` while one runs.
- **If a `REVERT` is cut off,** the copy is either reverted, or still half-repaired with the same fallback, for which `FALLBACK` may count fewer replaced blocks. Send the `REVERT` again, or `SYNC` instead.

**A fallback needs room** for the written blocks that the repair has replaced, and a batch is refused if there's none. Once the fallback ends, its room comes back as a `TRIM`'s does. `RELEASE` works on a full disk, and so does a small `REVERT`. For a large `REVERT`, **have free room for 1.5 times the replaced blocks,** besides the room that the store holds back. With less it may stop with `ERR down`, and goes on from there when it's sent again.

**A fallback takes time too.** A repair that's saved in one step keeps none. A longer one also has to write the blocks that it replaces, so it takes up to about twice as long as it would with no fallback. One that mostly erases written blocks, as from a new disk, takes three to five times as long, which is about as long as sending those blocks would.

## Damaged blocks
A server finds that a block is damaged on its disk only when it reads, replaces or frees it. The request then gets `ERR down` and never a wrong byte, and the log says `volume NAME's stored data is damaged`. If the damage is at the other mirror, `SYNC` gets `ERR peer_failed`, and that mirror's log has the line. A long request may have saved its earlier pieces.

- **Nothing mends it,** not even writing it again. Small blocks that are stored beside it are lost with it.
- **It can stop that volume's repairs,** on either copy, and leave the standby half-repaired. In time it can stop all of that server's writes, and keep freed room from coming back, since the store can't merge a damaged file.
- **`OK same` doesn't look for it.** To check a copy, `READ` all of it.

**To recover from the other copy,** replace the damaged server's whole data folder:
1. For each of its volumes, `DEMOTE` it there and `SYNC`, so that the other mirror has every write, and `PROMOTE` it on the other if it's needed.
2. If the damage stops a `SYNC` from the damaged copy, `REVERT` the other if it's half-repaired, and `PROMOTE` it. Then `READ` every block that you can from the damaged copy, and `WRITE` it to the other. The rest keep the other's older bytes.
3. Once the other mirror has a whole copy of every volume, stop the damaged server, move its data folder aside, and start it. `CREATE` each volume again and `SYNC` it, which is a full copy.

## Busy clients
When a repair isn't gaining on the writes, the source slows that volume's writes. For every two blocks that the repair sends, writes may add one to what it has left, and a burst may add two batches more. Writes that stay within that allowance aren't held. A piece that would exceed it waits until the repair has made room or the meeting has ended, but never for more than 1.5 s. It then goes ahead, and is refused only if its turn has ended meanwhile. Reads, operators' requests and other volumes aren't held. A `TRIM` is held in the same way, by the blocks that it adds to `changed` and not by its range.

So each client can still land one piece every 1.5 s, where a piece is its write or one batch, whichever is smaller. A repair is sure to end if two things hold. Blocks have to cross twice as fast as all the clients together can write at that pace, and the clients have to write less than a batch in the time that one batch takes to cross. For four clients that write 1 MiB at a time, that takes about 5.4 MiB/s. A slower link or more clients can keep the standby half-repaired until they ease off.

## Older builds
Upgrade both mirrors if you can. Until then, these are the differences.

- **A build from before the `server=` field** can't read a newer mirror's `MEET`, so send `SYNC` to the older one.
- **A build from before `WAIT`** is never sent that line, so it may give up on a batch whose zeros take long to save.
- **An older build may make its own copy the source, though that's chosen to lose.** Upgrade a mirror before you send it a `DISCARD`.
- **A `DISCARD` that was saved with no winner,** as the first builds did, is dropped.
- **A repair that began on a build from before fallbacks** has no fallback. Such a build also can't open a data folder that holds one.
- **A build from before `TRIM`** can't open a data folder that holds the fallback of a copy with trimmed blocks.
- **The proofs about a batch's bytes and about fallbacks** cover data folders that this build began. They assume that an older build left its data in order.

## What's proved
`stet prove` shows that the rules below hold for every input. They're about how a plan is chosen, and about each single change to what a server stores. **That a whole repair leaves both copies the same is only tested,** and doesn't hold for [bytes that no write counts](#bytes-that-no-write-counts) once a backup is restored. The proofs share these limits:
- They take the other mirror's report, plan and batches at their word.
- They assume that Stet's store keeps the rows that it's given. A step that they say is accepted can still get `ERR down` from a full or failing disk.
- Some of them assume more of data that an [older build](#older-builds) wrote.

**Choosing what to copy**
- **No loss without a choice.** No plan overwrites a copy whose latest write the source lacks, unless that copy alone was chosen to lose, and the source's history includes the winner that was named.
- **A chosen copy is never the source.** No plan that this server makes has one as its source. No batch is read from one, and a meeting that began while this copy was chosen doesn't make it the source, whatever plan the peer answers with.
- **No history loses its latest write,** except to a history that includes that winner, or by going back to its fallback. This is also checked after every change to the store.
- **A choice is used once.** It names the copy's current version, can't stand while the copy is active, outlasts a refused batch, and ends with the first batch that lands. It doesn't end just because the other copy has confirmed some writes, or because a meeting has finished at an earlier version.
- **No needless stop.** The mirrors don't stop for an operator if one copy is whole and not chosen to lose, and the other is a standby of the same size that would lose no write or has named it as the winner.
- **The right blocks.** A partial plan has exactly the blocks that the two reports list, and a full one has them all. Neither side begins a repair that leaves out a block of its own report.
- **`OK same`** is decided exactly when the copies are of one size, each has the other's latest write, and neither lists a crash region or a missing block.
- **A true report.** Its size, history, agreed version, missing blocks, choice and whether it's active are the stored ones. Its `changed` and `writing`, and that the other mirror accepts it, are only tested.
- **No meeting with itself.** A server refuses a caller that presents the server's own id. That its own calls carry that id is only tested.

**Repairs**
- **No repair over a newer write.** An active copy takes no batch. Nor does one that has taken a write or another meeting's batch since this meeting last saw it. Only an operator's choice lets a batch take a copy back in time.
- **No repair against another, or against a `REVERT`.** A batch is refused if the server has it on record that a `REVERT` is running, or that the copy has become a source or ended a `REVERT` since the meeting began. A copy is recorded as a source before any batch is read from it. That a `REVERT` is recorded as it begins and ends, and the waiting between these requests, are only tested.
- **No half-repaired source.** A copy that lists missing blocks is never a plan's source, and is never active. No batch and no read comes from it.
- **No missing block is forgotten.** A block that's planned, or that the source says it rewrote, stays listed through every batch that doesn't bring it. Only a batch or a `REVERT` changes that list.
- **The right bytes.** A batch has the source's bytes, and the target saves each block in its place. If the plan and the batch's `changed` had every block that differed, then every block that still differs afterward is listed as missing.
- **A repair holds only its own volume's writes.** All volumes still share one disk, so they can slow each other.

**Reads, writes and trims**
- **Reads and writes.** Each piece of a write puts its bytes in its own blocks and no others, and a read returns the stored bytes.
- **Trims.** A piece of a `TRIM` is accepted exactly if its turn is still running and a write number is left, and it counts as a write. It frees every block of its part of the range, and changes no other. It marks as changed just the blocks that it frees, or one at most if it frees none.
- **No block changes unnoticed.** On an active copy, a block changes only by a write or a trim that the history counts, and is then marked as changed. On a standby, it changes only by a batch or a `REVERT`.
- **Changed blocks and crash regions stay listed** until the other copy is known to have their writes, or this copy takes a batch or is reverted. A write or a trim may also end a crash region. That each of these drops only the right ones is only tested.

**Fallbacks**
- **A whole copy to go back to.** A copy gets a fallback exactly when it stops being whole, with the history and the bytes that it had. Nothing alters those while the fallback lasts. A batch ends it only by making the copy whole. That nothing else ends it, but a finished `REVERT` or a `RELEASE`, is only tested.
- **Never a mix.** A finished `REVERT` leaves the copy whole, on standby and with no choice, and with the fallback's history, agreed version and every one of its blocks. Until then, each block that it has changed is listed as missing.
- **Only the fallback that was named.** A step of a `REVERT`, or a `RELEASE`, is accepted exactly if it names the fallback's version, though a `RELEASE` is refused while a `REVERT` runs. A `RELEASE` changes no block, and leaves the copy's history and missing blocks as they are.

**Turns and roles**
- A server doesn't listen until it has ended every volume's turn.
- Only an operator's request can promote a copy, choose one to lose, revert one or release its fallback, and only a client's can write or trim.

## What's only tested
`stet test --scripts` runs the tests, apart from the long scripts in slow/. They check these things, which no proof covers:

- That a report or a batch gathers every changed block, that a report gathers every crash region, and that the two reports then list every block that differs. So it's only tested that a whole repair leaves the same bytes in both copies, within the limit on bytes that no write counts. Random stories of writes, conflicts, delayed batches and restored backups are checked against a model.
- That a source moves its agreed version only as far as the target confirms, that a write in the middle of a meeting still crosses, and that `OK same` ends a choice on both copies.
- That a meeting puts the proved steps together rightly, and that a batch which is saved in several steps has the same effect.
- That slowing holds no piece for over 2 s, ends with its meeting, loses no write, and spares the writes that a repair outruns.
- That a repair ends, even with busy clients, zeros that take minutes to save, a cut meeting that's still saving them, or a source whose disk is full or fails to sync.
- That overlapping meetings never leave both copies half-repaired, even if a batch is still being saved, or has failed to sync, when its copy becomes a source.
- That a reverted copy's `changed` and `writing` are as described above, and that the next repair after a `REVERT`, finished or cut off, leaves both copies the same. The random stories revert and release too.
- That a `REVERT` ends, and holds up under crashes, disk faults, and other requests at the same time. What `FALLBACK` answers, that a fallback's room is freed, and what a full disk refuses.
- That the pieces of a write or a `TRIM` add up to it, and land only in the turn that it began in.
- That a repair after a `TRIM`, whole or cut off, leaves both copies the same, even if a `REVERT` came between. That trims which free nothing share one spare block, what a `TRIM` costs, that its room comes back, and that it works on a full disk, which was only simulated.
- That reports, plans and batches read back from their text.
- That confirmed writes, trims and batches survive crashes, power cuts and disk faults, and that repairs resume. One and two servers are run under simulated faults.
- That a request which meets a damaged block gets `ERR down` and no wrong byte, and the last two steps of recovering from one.
- The protocol, the exit codes 2 and 3, signing in, the other commands' roles, and that each command calls the right function.
- The largest sizes, by the scripts in test/ and slow/. On four cores, a full 4 GiB volume crossed to a blank copy in 47 to 73 s, with each server under 200 MB. Measured by hand, crossing over a filled copy took 144 s and 240 MB, where it took 85 s and 190 MB with no fallback. Reverting 3.8 GiB of that took 111 s and 275 MB. Trimming a full 4 GiB volume took 46 s and 180 MB, and the repair after it 91 s and 210 MB. Four trimmed volumes of 2 GiB crossed at once in 140 s.

## The code
| In src/ | Job |
|-|-|
| history, block_map, shape, report, batch | The values that mirrors exchange, and their text |
| refusal | The words that follow `ERR` |
| plan | Choosing the source and the blocks |
| mirror | One copy's record, and the rules for changing it |
| state | The stored tables. Its parts in state/ read and change them, and never use the network |
| state/volumes, blocks, trims, reports | Creating volumes and changing their turns, reads and writes, trims, and gathering a report |
| state/repair, fallback | The two ends of a repair, and the copy that's kept during one |
| state/room | Counting freed room, and finding out whether the disk is full |
| state/store_rules | What every change to the tables is proved to follow |
| changes, damage | Running a change in the store, and reporting a damaged block |
| main | The settings, and starting the server |
| request, access, talk | A connection, its role and its commands |
| live, revert | Serving `READ`, `WRITE` and `TRIM`, and serving `REVERT` and `RELEASE` |
| meeting, peer | The conversation between mirrors, and calling the other one |
| intake | Saving a batch that has arrived, in steps |
| arrivals | Making a new meeting wait for a batch that's being saved |
| direction | Keeping two repairs from going opposite ways |
| gate | The record of what's changing each copy, which direction and revert share |
| pace | Slowing writes and trims for a repair |
| sweeper | Removing the fallbacks that have ended, and giving back the room of freed blocks |

| Tests | What they run |
|-|-|
| The .tests files in src/ | One module each. state.tests has the random stories and their model |
| src/scenes/ | One or two whole servers on simulated machines, with a file for each feature. The helpers that they share are in helpers/ |
| test/ | Built servers, at the largest sizes. servers.py is these scripts' library |
| slow/ | The same, for checks that take minutes. Each script says how to run it |
