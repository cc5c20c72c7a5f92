# hawks
A UDP peer that spreads tallies of migrating birds among the observers along a ridge. Each device runs one. Peers gossip with whichever neighbors answer, and all reach the same totals, despite lost or repeated packets, corrections and restarts.

## Running it
Build it with `stet build`, which writes tmp/main, or ship it with `stet release`. Put the program on your PATH as `hawks`.

Every device needs the same RIDGE_KEY, of at least 16 bytes. Make one with `openssl rand -hex 16`. This runs two peers on one machine:

    export RIDGE_KEY=change-this-to-a-random-key
    hawks serve --observer ann --listen 127.0.0.1:7400 --data data/ann &
    hawks serve --observer bo --listen 127.0.0.1:7410 --data data/bo --local 7411 --neighbor 127.0.0.1:7400 &

    hawks add 2026-09-15 "Broad-winged Hawk" 120
    hawks correct 2026-09-15 "broad-winged hawk" 102
    hawks --local 7411 add 2026-09-15 osprey 3
    sleep 5
    hawks totals --from 127.0.0.1:7410

That ends by printing:

    2026-09-15  broad-winged hawk  102
    2026-09-15  osprey               3
    total                          105

On a real ridge, use `--listen 0.0.0.0:7400`, leave out `--local`, and give a `--neighbor` for each device that may be in range. It's enough for one of a pair to name the other.

`add`, `correct` and `close` go to your own device's peer, on a port that other devices can't reach. `totals` needs no key, and takes `--day` and `--observer`. A command exits with 1 if the entry was refused, 2 if it was mistyped, and 3 if the peer didn't confirm it. In that case it prints an `--id` with which the entry is safe to repeat. Those three exit with 0 whenever the peer confirmed the entry. If their output is lost, as on a full disk, they put the confirmation on standard error. `totals` fails if its output is lost.

Only `--neighbor` and `--expect` can be given more than once. Any other option that's given twice counts as mistyped, even with the same value.

**On a correction, `--id` only ever repeats one that was saved.** To apply it late would withdraw the birds that you've added since. So if the peer saved nothing under that id, the repeat changes nothing, gives your present count and exits with 1. If that count is too high, correct it again without `--id`. A peer that hasn't been upgraded doesn't answer such a repeat, and a command that hasn't been upgraded still applies it. `add` and `close` are applied by their repeat if the first try wasn't saved.

**A correction withdraws only birds that your device has heard of.** After you restore a backup, or if two devices use your name, your count may settle on another number than the one that you gave. Let the device catch up with its neighbors, and then correct the count again.

**Names that differ only in `I`, `i`, `İ` and `ı` are one name,** which is shown with `i`. An `i` with an added dot, as older builds show `İ`, is that letter too. A name doesn't say which language it's in, so that's the only way for both `İpek` and `Iris` to match their lower case. `kızıl` is shown as `kizil`, and observers called Sıla and Sila would share their counts, so give one of them another name. That goes for what older builds saved too. A peer that hasn't been upgraded keeps its own rules, so it may list İpek once for her entries before her upgrade, and again for those after it, and may not show such a day as closed.

Gossip has two limits:
- A stranger can replay gossip that they overheard. That changes no count, but the peer may read its tallies and answer with up to a full packet, at whatever address the replay seems to come from.
- A link that only works one way carries no news in either direction, since every request needs its reply.

## Today and yesterday
Wherever you type a day, you can type `today` or `yesterday`, in any case:

    $ hawks add today osprey 3
    your count of osprey on 2026-09-15 is 3
    $ hawks totals --day yesterday

They go by the clock of the device that you type on, even with `--from`, and by its time zone, or the one that TZ names. If that zone is unknown, as when /etc/localtime is a link to a file that's gone, the command exits with 2 and enters nothing. A device with no zone setting at all goes by UTC. A written date needs no clock or zone.

**The program doesn't notice a wrong clock.** Your birds then go to the wrong day on every device, so look at the date in the answer. To mend that, correct that date's count and add the birds under the right one.

After midnight the words mean other dates. So if an entry isn't confirmed, repeat it with the date that the command prints, as well as its `--id`.

## Closing a day
In the evening, each observer closes the day on their own device, even if they saw no birds. Whoever reports the day names those who were on watch:

    $ hawks close 2026-09-15
    you closed 2026-09-15 with a count of 123
    $ hawks status --day 2026-09-15 --expect bo --expect di
    2026-09-15  ann  123  closed
    2026-09-15  bo     7  open
    2026-09-15  di     0  no news
    1 of 3 closed

`closed` means that this device has heard of a closing, and has all that it covered and nothing later. Bo is still counting, or some of his news hasn't arrived. Nothing has been heard from Di.

`status` exits with 0 if there's at least one line and all are closed, and otherwise with 4. So this waits until the day is ready to report:

    until hawks status --day 2026-09-15 --expect bo --expect di; do sleep 60; done
    hawks totals --day 2026-09-15

You can still add and correct afterwards. Any change to one of your counts opens the day until you close it again, even if you undo the change, and the entry says `2026-09-15 is open again` on standard error. The day also opens if entries in your name turn up that the closing didn't cover, as from a second device or after a restored backup.

Without `--day`, `status` lists every day, and can't take `--expect`. Like `totals`, it needs no key, takes `--from`, exits with 3 if there's no answer, and fails if its output is lost. A peer that hasn't been upgraded passes closings on, but doesn't answer `close` or `status`.

The status has two limits:
- **A device shows `closed` until a late entry reaches it.**
- **It lists an observer that it hasn't heard from only if they're expected.** So give `--expect` for everyone who was on watch.

## Slow links
Gossip is known to work on a link as slow as 1,200 bits a second, shared by both directions, and with a delay as long as 30 seconds each way. That holds with both at once, and with packets lost, repeated and reordered. You needn't say how fast a link is, and a slow neighbor doesn't hold up a fast one.

In simulation, two peers swap 75 tallies each in about 65 seconds at 1,200 bits a second, and in 10 minutes with 30 seconds of delay each way.

A link needn't stay up for a whole exchange, since the next one carries on where it stopped. For two peers, contacts of 45 seconds and two and a half round trips are enough, and a piece of news crosses in about four of them. A crowd on a slow channel needs many more.

A command gives up after about 12 seconds, so `totals --from` and `status --from` may fail across a slow link, as `totals` does at 2,400 bits a second. Its attempts also take up the channel for a minute or two. Ask your own device instead, which has the same totals once gossip has caught up.

## Many devices on one channel
Up to eight devices that all name each other are known to work on one channel of 1,200 bits a second, whether or not some are switched off. You needn't say who shares it. More than eight aren't tested. In one simulated run each, ten and twelve got out of a long queue, but sixteen didn't.

In simulation, news reached all of them within these times. For the first two rows they already shared a season of 450 tallies. The observers' names had 9 bytes. Each tally carries its observer's name, so allow up to twice as long for the longest, of 32.

| News | 3 devices | 5 devices | 8 devices |
|-|-|-|-|
| One entry | 2 minutes | 3 minutes | 7 minutes |
| Three entries on each device | 2 minutes | 6 minutes | 14 minutes |
| A day's 15 tallies on each device | 3 minutes | 12 minutes | 45 minutes |
| Five days' tallies on each device | | | 3 hours |
| The season, for one new device | | | 20 minutes |
| A closing on each device | | | 14 minutes |

The times vary with who happens to call whom. Six devices usually swap a day's tallies in 12 minutes, and of 350 runs with names of 9 or 12 bytes, just one took over 20 (it took 21). With the longest names they usually take 17 minutes, and took up to 25.

The table is for devices that all name each other. If each names only those on either side of it, eight swap a day's 15 tallies each within 70 minutes, in a chain or in a ring, or within 90 with the longest names. In either layout they usually take about 45 minutes, or 65 with those names.

Eight devices' calls take up about three fifths of such a channel even when there's no news. If other traffic holds it up, they work off the queue by themselves. News then gets across about 20 minutes after a hold-up of 10 minutes, and 90 minutes after one of an hour. Allow twice as long, 40 minutes and 180, for eight in a chain or a ring, or for seven that name only the eighth.

The more neighbors a peer names, the less often it calls each one that's silent or slow. So name only those that may be near.

| Neighbors that a peer names | It catches up with one that comes back on a fast link within |
|-|-|
| 1 | 30 seconds |
| 2 | 45 seconds |
| 3 to 7 | 2 minutes |
| 8 or more | 16 seconds for each that it names, and 5 more |

## How it works
- **Tallies** (src/tally.stet). A tally has two numbers, birds seen and birds withdrawn, and neither ever falls. Peers merge reports by taking the larger of each, so they need no clock. Each start of a peer has a random id and begins tallies of its own, so its entries can't look stale.
- **Names** (src/names.stet). A tally keeps the spelling that it was saved with, on disk and in packets, so older peers still know it. Entries and totals make each name plain as they read it, and an index finds the tallies whose species was spelled another way.
- **Days** (src/days.stet). A command turns `today` or `yesterday` into a date before it sends anything, so no peer, packet or saved tally ever has the word.
- **Closings** (src/closing.stet, src/status.stet). A closing is a tally of no birds, under a species that nobody can enter. Its key has a digest of all of its observer's tallies for the day, so it's the size of one tally however many it covers, and gossip carries it like any other. A day is closed while the tallies that a device has give the digest in one of its closings.
- **Saving** (src/state.stet). An entry is on disk, with a receipt for its id, before it's confirmed or passed on.
- **Gossip** (src/gossip.stet, src/spans.stet). After a pause, which is one to three seconds on a fast link, a peer sends each neighbor a fingerprint of all its tallies. Where they differ, the two narrow the span down until its tallies fit in a packet, and then swap them. Peers that agree exchange just two small packets.
- **Packets** (src/wire.stet). Each request gets one reply, but a copy of a probe gets none. A packet has at most 1,200 bytes: the mark `MCG1`, an id and a message in Stet's binary format, and for gossip an HMAC-SHA-256 of all that. Nothing is encrypted.
- **Lost packets** (src/link.stet, src/pace.stet). A command just repeats its request. Gossip has one request in the air for each neighbor. If the reply takes longer than recent ones did, it sends small probes, and repeats the request only when a probe is answered first. So a slow link never fills up with copies. A probe may just have overtaken the request, so the last copies are spread over a minute, and a reply to any copy counts.
- **A shared channel** (src/gossip.stet, src/pace.stet). A peer can't tell which of its slow or silent neighbors share a channel, so it spaces its calls as if they all did. It has an exchange with one slow neighbor at a time, and sends the others only a probe. One whose probe meets no queue goes ahead anyway.

On loopback, two new peers caught up with 50,000 tallies in 5 s, and with a million in 40 s, after which each peer held 50 to 100 MB. An exchange reads every tally, which takes about 7 ms for 50,000. Printing 50,000 totals takes 0.2 s, or 0.6 s if every species was saved in another spelling.

The status of 20,000 days, with a million tallies, takes 0.4 s. A closing reads all of its day's tallies, and so do each later entry of that observer's day and each 20 lines of its status. That takes about 20 ms for 50,000 in one day, so a day with 10,000 observers takes 10 s to list.

## What's proved
The rules below share three gaps, which are only tested:
- **The disk.** "Saved" here means that the peer's code for saving a change ran and didn't fail. That the change is then on the disk is only tested. The proofs also take the store's library at its word.
- **Between you and the peer.** That covers reading what you typed and passing it on, sending a request again under the same id, picking out its reply, fetching all the pages of a long answer, printing, and exiting with the code that was chosen.
- **Names.** An observer or a species here covers all the spellings that count as one name, whichever build saved them. Which spellings those are is only tested.

**Tallies** (src/tally.stet, src/state.stet)
- Merging a tally's reports gives the same result in any order, however often they're repeated. A report from before a correction never brings the old count back.
- A merge takes in every report, and makes no number up.
- No change to the saved data loses a sighting or a correction, or forgets an entry's id.

**Entries** (src/state.stet, src/peer.stet, src/client.stet)
- An entry whose id this device has saved changes nothing. It gets the first answer again, or is refused if the id was another entry's. Ids aren't gossiped, so a repeat on another device, or after you restore an earlier backup, can count twice.
- A new sighting adds just its birds to one tally, or is refused if that would take the tally past a billion. That each start of a peer begins new tallies is only tested.
- A new correction lowers the sum of all of its observer's tallies to just what was asked, or is refused if that would raise it, or if its repeat has already been told that it wasn't saved. Neither kind of entry touches another observer, day or species, and a refused one changes no tally.
- A correction that's typed with `--id` is only looked up, which changes no tally. If nothing is saved under that id, the answer says so, with the present count. That the lookup waits for a first try that's still being saved, and that a late copy is refused from then on, are only tested.
- The count in the answer to a new sighting or correction is that sum.
- A peer confirms an entry or a neighbor's reports only after it has saved them.
- A reply has its request's id, and is the answer to that request, or else says that the save failed.
- Once `add`, `correct` or `close` has sent its entry, it chooses exit code 0 just when the reply confirms the entry, and 3 just when it got neither a confirmation nor a refusal. It never prints in a way that would change the code if its output were lost.
- A peer takes entries only from this device, and offers of reports only from a neighbor. Telling who sent a packet, by its port and signature, is only tested.

**Days** (src/days.stet, src/main.stet, src/client.stet)
- A written date stands for itself, and needs no clock or time zone. `yesterday` is one calendar day before `today`.
- Both words fail if the time zone is found to be unknown. Finding the zone, and today's date in it, is only tested.
- A command turns a day into a date at most once, and `add`, `correct` and `close` make their entry for that date. That it starts from the day that you typed is only tested.

**Totals** (src/totals.stet)
- Each total on a page is the sum of all of its tallies. A page has the days and species that were asked for, once each and in order, and says if more follow. Merging an older peer's lines, and adding up the `all days` and `total` lines, are only tested.

**Closings** (src/closing.stet, src/state.stet, src/status.stet, src/client.stet)
- A day counts as closed just when one of its observer's closings has the digest of their tallies as they now are. The digest is a checksum of all of their tallies for that day that ever had a bird. That other counts give another digest is only tested.
- A new closing leaves its day closed and changes no count. It answers with the sum of its observer's birds that day, and adds no closing of another day or observer.
- A peer's answer says that an entry opened a day just when that was closed before the entry, and isn't after it.
- Each line on a page of the status has its observer's birds and whether they've closed, both from the same moment. A page has the days that were asked for and the observers who added birds or closed, once each and in order, and says if more follow.
- `status` chooses exit code 0 only if the lines that it fetched are all closed, there's at least one, and they include everyone who's expected. That it then does choose 0 is only tested.

**Gossip** (src/spans.stet, src/gossip.stet)
- Peers compare their tallies a range at a time, called a span. A span's fingerprint is the sum of the hashes of all of its tallies.
- A peer says that a span is the same only if the fingerprints match. Otherwise it sends all of its tallies in the span, or two to eight parts that cover it. That those are smaller, and have the right fingerprints, is only tested.
- An exchange that ends without a failure skips no tally. In each span, either the fingerprints matched, or the peer saved the neighbor's tallies and the neighbor accepted those that it lacked.

**Packets** (src/wire.stet, src/main.stet)
- A message reads back as it was written.
- No message has more than 1,100 bytes of reports, 8 parts, 12 totals or 20 lines of the status. That it then fits in 1,200 bytes with its signature is only tested.

**Pace** (src/pace.stet, src/link.stet, src/gossip.stet)
- Gossip sends a request again only after a probe was answered first. While a reply is late it sends only probes, one after each wait, and it pauses between any two tries at an exchange.
- A peer that names several neighbors spaces out its calls to one whose last reply took a second or more. Before it probes for a late reply, and after an exchange, it waits at least 10 seconds for each neighbor that it names. A call with no news should take an eighth of those 10 seconds at 1,200 bits a second, which is only tested.
- Any peer waits that long between probes once a neighbor has been silent for 80 seconds, or for 10 for each that it names if that's more. The pause after it gives up on a silent neighbor is short, since a wait has just ended.
- It waits at least 15 seconds for each neighbor that it names once one has been silent for 2 minutes, or for 15 seconds for each if that's more. That eight peers then work off a queue is only tested.
- No wait or pause is longer than 22 seconds with one neighbor, or 16 seconds for each with more.

## What's only tested or checked
- That those steps together make the peers converge: that exchanges end, and that news gets from each peer to every other. Simulated devices run the real program through partitions, power failures, wrong clocks, and a relay that loses, repeats and reorders packets. Two spans that differ could have the same 64-bit fingerprint, by a chance of about 1 in 10^19.
- That gossip works on slow links without jamming them, and stays quick on fast ones. The proofs are about the waits that are chosen, and not the time that passes or the traffic that news makes, and one try can make more than one call. So tests measure a call's time on the air, an idle peer's share of the channel, and the times in the tables above. They also draw a simulated channel's rate, queue, delay, losses and repeats, the time between short contacts, how many devices share it, the size of their observers' names, the order of their neighbors, and how long other traffic holds it up. It hasn't been tried on a real radio.
- That a day shows as closed only with the very tallies that were closed, in any order of packets. A test compares the program with a model that keeps a copy of them in place of a digest. Other tallies could have the same 63-bit digest, by a chance of about 1 in 10^19 for each closing that they're compared with.
- That older peers go on swapping counts and show nothing of a closing. A stand-in plays one in the tests, and slow/older_build.sh builds and runs a real one.
- That every device shows an entry under the date in its answer. Simulated devices do so with clocks that are years apart, and in different zones.
- That confirmed entries outlast a crash, and that new ones count after a restart or a lost disk.
- That names are made plain as NOTES.md says, and that a name which is shown can be typed to correct its count. Tests try every Unicode character, and draw names as older builds saved them. A stand-in plays the older build in those tests.
- That no count is below zero is part of a tally's type, and is checked whenever one is read from a packet or the disk.
