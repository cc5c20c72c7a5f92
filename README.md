# hawks
Observers who count migrating hawks along a ridge use `hawks` to share their counts over unreliable radio links. Each carries a device that runs a *peer*, which saves their entries and swaps them with the peers in range. Once entries stop and packets get through, every device shows the same totals, despite lost or repeated packets, corrections and restarts.

## A day's count
Build the program with `stet build`, and put tmp/main on your PATH as `hawks`. This example runs as shown in an empty folder, with one machine standing in for two devices.

**Start a peer for each observer.** All peers need the same key. Ann's takes commands on the default port, 7401, so Bo's needs another.

    $ export RIDGE_KEY=change-this-to-a-random-key
    $ hawks serve --observer ann --data ann --listen 127.0.0.1:7400 >ann.log 2>&1 &
    $ hawks serve --observer bo --data bo --listen 127.0.0.1:7410 --local 7411 --neighbor 127.0.0.1:7400 >bo.log 2>&1 &

**Enter birds as you see them.** `add` raises your count of a species, and `correct` lowers it to the number that you give. Wherever a date goes, you can also type `today` or `yesterday`.

    $ hawks add 2026-09-15 "Broad-winged Hawk" 120
    your count of broad-winged hawk on 2026-09-15 is 120
    $ hawks correct 2026-09-15 "broad-winged hawk" 102
    your count of broad-winged hawk on 2026-09-15 is 102

**Close the day when you finish,** even if you saw no birds. `status` shows who has done so, and `--expect` names those who were on watch.

    $ hawks close 2026-09-15
    you closed 2026-09-15 with a count of 102
    $ hawks status --day 2026-09-15 --expect bo
    2026-09-15  ann  102  closed
    2026-09-15  bo     0  no news
    1 of 2 closed

A day is `closed` once this device has the closing and exactly the counts that it covered. It's `open` while the observer is still counting or their news is on its way. A later change to one of your counts opens your day until you close it again. Bo now enters his birds and closes his day:

    $ hawks --local 7411 add 2026-09-15 osprey 3
    your count of osprey on 2026-09-15 is 3
    $ hawks --local 7411 close 2026-09-15
    you closed 2026-09-15 with a count of 3

**Report the day when everyone has closed it.** `status` succeeds only then, so a loop can wait for it. The last line stops both peers.

    $ until hawks status --day 2026-09-15 --expect bo >/dev/null; do sleep 1; done
    $ hawks totals --day 2026-09-15
    2026-09-15  broad-winged hawk  102
    2026-09-15  osprey               3
    total                          105
    $ kill $(jobs -p)

Without `--day`, `totals` and `status` list every day. `totals --observer ann` counts only Ann's birds. Anyone can ask another device with `--from HOST:PORT`, and needs no key.

## Setting up a ridge
Make a key of at least 16 bytes with `openssl rand -hex 16`, and give it to every device. Start each peer with `--listen 0.0.0.0:7400` and a `--data` folder, and leave out `--local`. Give a `--neighbor` for each device that may be in range. It's enough for one of a pair to name the other. Other devices can't make entries on yours, since those go to a port that they can't reach. `stet release` makes the build to ship.

The first start logs two warnings, and the peer works despite both:
- **DATA_THERE.** The data folder is empty, as it should be the first time. From then on, set `DATA_THERE=1`. The peer will then refuse to start if its tallies are missing, as after a mistyped `--data`, where it would otherwise start with none.
- **BACKUP_SENT.** The peer knows of no backup on another machine, and says so at every start. If its neighbors' copies of the tallies are enough for you, set `BACKUP_SENT=none`. Otherwise, `stet deploy backup` writes a backup tool, and BACKUP_SENT names the folder for that tool's receipt.

## When a command fails
| Exit code | What it means |
|-|-|
| 1 | The peer refused the entry, and the message says why. |
| 2 | The command was mistyped, or the time zone for `today` or `yesterday` is unknown. Nothing was entered. |
| 3 | The peer didn't answer within about 12 seconds, or couldn't save the entry. |
| 4 | `status` has no lines, or has one that isn't closed. |

After a 3, the entry may or may not be saved. Repeat it on the same device, with the `--id` that the command printed, and with the date in place of `today` or `yesterday`. A repeated `add` or `close` then counts just once.

A repeated `correct` only finds out whether the first try was saved, because to apply it late would withdraw the birds that you've added since. If it wasn't saved, the repeat gives your present count and exits with 1. If that count is too high, correct it again without `--id`.

## Limits
**Entries**
- An interrupted entry prints no id and may still be saved, so look at the count before typing it again.
- Only the device that saved an id knows it. A repeat can count twice on another device, or after you restore an earlier backup.
- A correction withdraws only birds that your device has heard of. After you restore a backup, or if two devices use your name, let the device catch up and then correct the count again.
- The program doesn't notice a wrong clock, so look at the date in the answer. To move birds to another day, correct the wrong day's count and add them to the right one.
- Without `--data`, the tallies are in `data`, under whichever folder the peer was started in.

**Names**
- Any other spelling is another name, even one with a curly apostrophe. Correcting a misspelled species to 0 succeeds and changes nothing, and `totals` with a misspelled `--observer` gives 0.
- Names are shown with their case folded, so Weißstorch is `weissstorch`.
- `I`, `i`, `İ` and `ı` are one letter, shown as `i`. Observers called Sıla and Sila would share their counts, so give one of them another name.

**Closings**
- A closing can't be taken back. Its repeat by `--id` gives the first answer, even if a later entry has opened the day.
- A device shows a day as closed until a late entry reaches it.
- `status` lists an observer that it hasn't heard from only if they're expected, so give `--expect` for everyone who was on watch.

**The radio**
- Nothing is encrypted, and the answers to `totals --from` and `status --from` aren't signed.
- A stranger can replay gossip that they overheard. That changes no count, but the peer may answer with up to a full packet, at whatever address the replay seems to come from.
- A link that only works one way carries no news in either direction.
- `--from` may fail across a slow link, as it does at 2,400 bits a second, and its attempts take up the channel for a minute or two. Ask your own device instead.
- One full disk keeps a shared slow channel busy.
- More than eight devices on one slow channel aren't tested. In one simulated run each, ten and twelve got out of a long queue, but sixteen didn't.

**Older builds**
- An older peer passes on all counts and closings, but may not answer `close`, `status` or a repeated `correct`. An older command still applies a repeated `correct`.
- An older peer goes by its own rules for names. It may list İpek twice, and may not show her day as closed if she upgraded during it.

## How fast news travels
On a fast link, news takes seconds. In simulation, gossip also works at 1,200 bits a second, with up to 30 seconds of delay each way and with packets lost, repeated and reordered. Two peers swap 75 tallies each in about 65 seconds at that rate, or in 10 minutes with that delay. A link needn't stay up. For two peers, a piece of news crosses in about four contacts of 45 seconds and two and a half round trips each. A crowd needs many more.

These times are for devices that all name each other on one such channel, with no delay. The observers' names have 9 bytes, so allow up to twice as long for the longest, of 32.

| News | 3 devices | 5 devices | 8 devices |
|-|-|-|-|
| One entry, in a season of 450 tallies | 2 minutes | 3 minutes | 7 minutes |
| Three entries on each device, in that season | 2 minutes | 6 minutes | 14 minutes |
| A day's 15 tallies on each device | 3 minutes | 12 minutes | 45 minutes |
| Five days' tallies on each device | | | 3 hours |
| The season, for one new device | | | 20 minutes |
| A closing on each device | | | 14 minutes |

Eight devices in a chain or a ring swap a day's tallies within 70 minutes, or 90 with the longest names.

Eight that all name each other use about three fifths of the channel even when there's no news. If other traffic holds it up for 10 minutes, news gets across about 20 minutes later, and after an hour's hold-up, 90 minutes later. Allow twice as long in a chain, a ring or a star.

The more neighbors a peer names, the less often it calls a silent or slow one, so name only those that may be near. It catches up with one that comes back on a fast link within these times:

| Neighbors | 1 | 2 | 3 to 7 | 8 or more |
|-|-|-|-|-|
| Time | 30 seconds | 45 seconds | 2 minutes | 16 seconds for each, and 5 more |

On loopback, a new peer catches up with 50,000 tallies in 5 s. A million take 40 s, and 50 to 100 MB. Printing 50,000 totals takes 0.2 s, or 0.6 s if an older build spelled them another way. The status of 20,000 days takes 0.4 s, but that of one day with 10,000 observers takes 10 s.

## How it works
NOTES.md has the rules that the program must keep. These files are in src/.
- **Tallies** (tally.stet). A tally counts birds seen and birds withdrawn, and neither number ever falls. Peers merge reports by taking the larger of each, so they need no clock. Each start of a peer begins new tallies, so its entries can't look stale.
- **Commands** (main.stet, client.stet). A command turns what was typed into a request (submission.stet), sends it to the peer (peer.stet), and explains the answer (advice.stet).
- **Saved data** (state.stet, state/). An entry is on disk, with a receipt for its id, before it's confirmed or passed on. A tally keeps the spelling that it was saved with, and names.stet makes that plain as it's read.
- **Closings** (state/closings.stet). A closing is a tally of no birds. Its key has a checksum, or *digest*, of its observer's tallies for the day, and gossip carries it like any other.
- **Gossip** (gossip.stet, spans.stet). Two peers compare a fingerprint of all their tallies. If it differs, they narrow the range down until its tallies fit in a packet, and swap those.
- **Packets** (wire.stet). A packet has at most 1,200 bytes, and gossip is signed with the ridge's key.
- **Pace** (link.stet, pace.stet). While a reply is late, gossip sends small probes, and repeats its request only if a probe is answered first. A peer spaces its calls as if all of its slow neighbors shared one channel.

The tests are in the .tests files there, and ridge.tests has the steps that simulated devices share.

## What's proved
`stet prove` shows that these hold for every input. They rely on the store's library, and on three things that are only tested:
- A change that the peer's code saved without failing is on the disk.
- A command reads what you typed, resends under the same id, picks out its reply, fetches every page, prints, and exits with the code that it chose.
- The right spellings count as one name.

**Counts**
- Merging a tally's reports gives the same result in any order, however often they're repeated, and never brings back a count from before a correction. A merge takes in every report, and makes no number up.
- No change to the saved data loses a sighting or a correction, or forgets an entry's id.
- Each total on a page is the sum of all of its tallies. A page has the days and species that were asked for, once each and in order, and says if more follow.

**Entries**
- A new sighting adds just its birds to one tally, unless that would pass a billion. A new correction lowers its observer's count to just what was asked, unless that would raise it or its repeat has found it unsaved. Both answer with that count, and touch no other observer, day or species. A refused entry changes no tally.
- An entry whose id is already saved changes nothing. It gets the first answer again, or is refused if the id was another entry's.
- A correction with `--id` changes no tally. If nothing is saved under that id, the answer says so, with the present count.
- A peer takes entries only from this device and offers of reports only from a neighbor, and confirms them only once they're saved. Each reply answers its own request, or says that the save failed.
- Once a command has sent its entry, it chooses exit code 0 just when that's confirmed, and 3 just when it's neither confirmed nor refused. It never prints in a way that would change the code if its output were lost.
- A written date needs no clock, and `yesterday` is one calendar day before `today`. Both words fail if the time zone is found to be unknown. A command works out its date once, and makes its entry for that date.

**Closings**
- A day counts as closed just when one of its observer's closings has the digest of their tallies as they now are.
- A new closing leaves its day closed, answers with its observer's birds that day, changes no count and adds no closing of another day or observer.
- A peer says that an entry opened a day just when that was closed before the entry, and isn't after it.
- A page of the status has each observer who added birds or closed on the days that were asked for, once and in order, with their birds and whether they've closed. It says if more follow.
- `status` chooses exit code 0 only if it fetched at least one line, all are closed, and they include everyone who's expected.

**Gossip**
- An exchange that ends without a failure skips no tally. In each range, either the fingerprints of all of its tallies matched, or the peer saved the neighbor's tallies and the neighbor accepted those that it lacked.
- A message reads back as it was written, and has at most 1,100 bytes of reports, 8 ranges, 12 totals or 20 lines of the status.
- A request is sent again only after a probe was answered first, and a peer pauses between any two tries at an exchange.
- A peer with several neighbors leaves at least 10 seconds for each of them before it probes one whose last reply took a second or more, and after it completes an exchange with one.
- Between probes, any peer leaves at least 10 seconds for each neighbor once one has been silent for 80, and at least 15 seconds for each after 2 minutes. With more than eight neighbors, those silences are longer in proportion.
- No wait or pause is longer than 22 seconds with one neighbor, or 16 seconds for each with more.

## What's only tested
Most tests run the real program on simulated devices, through partitions, power failures, full disks, wrong clocks and bad radios. It hasn't been tried on a real radio. `stet test --scripts` runs them, and also runs the example above.
- Exchanges end, and news reaches every peer. Two ranges that differ could have the same fingerprint, by a chance of about 1 in 10^19.
- Gossip doesn't jam a slow channel, works off a queue, and is as fast as the tables say. The proofs cover only the waits that a peer chooses. Every message fits in a packet.
- Confirmed entries outlast a crash, and new ones count after a restart or a lost disk.
- A correction's repeat waits for a first try that's still being saved, and a late copy is refused afterward.
- Other counts give another digest, apart from a chance of about 1 in 10^19, so a day shows as closed only with the tallies that were closed. `status` then does exit with 0.
- A peer tells who sent a packet by its port and its signature.
- A command finds the time zone and today's date, and every device shows an entry under the date in its answer.
- The `all days` and `total` lines add up, and an older peer's totals for one species are merged.
- Older peers go on swapping counts, and names that they saved can be typed and corrected. Stand-ins play them in the tests, and slow/older_build.sh runs real ones.

A tally's type keeps its count from going below zero, which is checked whenever one is read from a packet or the disk.
