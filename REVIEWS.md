# Reviews

## 2027-01-07, of 7d83c97
I found two bugs, both narrow. Neither loses a bird or stops the peers from agreeing.

### What I tried
- **Days.** `today` in every zone of the zone database, against `date`, and 35 odd values of TZ. The first and last dates, and in simulation, restarts with the clock in 2099 and 1970.
- **Gossip.** Four built peers in a chain, through relays that lose, repeat and reorder packets, with 2,500 random commands and kills. Their totals and status matched a model. In simulation, eight devices in a star and in a chain agreed at 1,200 bits a second, also with delay and losses.
- **Callers.** 600 entries, 32 at a time, with each id sent three times. 40,000 damaged or replayed packets from a stranger. Two devices with one name.
- **Saved data.** Each file cut short, damaged and removed. The folder replaced while in use, reached through a link, and opened twice. A restored backup, and in simulation, a restart with a full disk.
- **Names and sizes.** Several alphabets, control characters, and names such as `CLOSED` and `total`. With 20,000 tallies of a billion birds and the longest names, `totals` took 0.1 s, and a new peer caught up in 2 s.

### Bugs
**1. If the file of the device's own time zone is missing, `today` goes by UTC with no warning.**
- Input: TZ is unset, and /etc/localtime is a link to /usr/share/zoneinfo/America/New_York, which isn't there, as when the zone files have been removed. At 01:30 UTC on 2026-09-16, which is 21:30 the day before in New York, run `hawks add today osprey 1`.
- Right answer: it says that the zone is unknown, exits with 2 and enters nothing, as TICKET.md, NOTES.md and README.md all say. It does so if TZ names a zone whose file is missing.
- What it did: it printed `your count of osprey on 2026-09-16 is 1` and exited with 0, so the evening's birds go to the next day. Once the file was there, the same command said 2026-09-15.
- I saw this in a scenario test of the real `main`, with the link made by `file_details.make_symlink`. I didn't change a real machine's /etc/localtime.

**2. Turkish names that differ only in case count as different names.**
- Input: `hawks add 2026-09-15 şahin 5` (a buzzard), and then `hawks correct 2026-09-15 ŞAHİN 0`.
- Right answer: the total is 0, since NOTES.md says that names which differ only in case are the same.
- What it did: it printed `your count of şahi̇n on 2026-09-15 is 0` and exited with 0, but the 5 birds stayed. After `add 2026-09-15 ŞAHİN 2`, the totals have two lines that look alike, `şahin 5` and `şahi̇n 2`. The second has U+0307 after its i.
- Observers are hit too, even with just a first capital. After `serve --observer İpek`, an entry and a closing, `status --day 2026-09-15 --expect ipek` lists her twice, as `no news` and as `closed`, and exits with 4. So README.md's waiting loop never ends. `totals --observer ipek` prints `total 0`. `Işıl` and `ışıl` are two observers as well.

### For the owner to decide
I saw each of these. They follow from how the program is meant to work, but could hurt a user.
1. **A repeat by `--id` counts twice after a backup is restored.** Ann's `add` of 5 eagles gets no answer, but is saved and reaches Bo. She restores an earlier backup, catches up, and repeats it with the id, which she was told "will count just once". Her count is 10.
2. **An interrupted entry gives no id.** With the peer held up, Ctrl-C during `add 2026-09-15 merlin 5` prints nothing, and the 5 are saved later. Whoever types it again counts them twice.
3. **Closing the wrong day can't be taken back.** `close today` just after midnight closes the new day with 0. Ann then adds 40 ospreys that day, out of Bo's range. His `status --expect ann` for it shows `ann 0 closed` and exits with 0, so the day looks ready to report.
4. **A repeated closing says `you closed`, and exits with 0, though the day is open.** That happens with `close --id` if an entry came between the two tries. Only `status` shows it.
5. **The answer to `totals --from` isn't signed.** A relay without the key changed `osprey` to `merlin`, and the command printed that. `status --from` is asked in the same way. README.md doesn't warn of it.
6. **A correction to 0 of a misspelled species succeeds.** With 5 ospreys, `correct 2026-09-15 ospery 0` says that the count is 0, and the 5 stay. `Cooper's hawk` and `Cooper’s hawk`, with a curly apostrophe, are two species too.

## 2027-01-07, of a874450
A second review of the same code, looking where the first didn't. I found one bug, which is about time. I saw no lost bird and no wrong total. I didn't try the two bugs above again.

### What I tried
- **Real older builds.** I built 80d2952, c48de79 and 2d5c742, and ran them in a chain with this one. Over 900 random commands, kills, upgrades and downgrades, the totals and closings matched a model.
- **One slow channel, in simulation.** Eight devices that name each other, or form a chain, a ring or a star, after hold-ups. All but the star also swapped backlogs, with delay, losses and repeats. One full disk among eight. Contacts of 45 seconds, with up to six neighbors off. They agreed in the end every time.
- **Long use.** 300,000 entries, a kill, a restart in 0.3 s, and 20,000 of them again by id. 400 restarts with an entry each, and then one correction. 32 neighbors for 90 seconds, with no growth in sockets or memory.
- **The peer's surroundings.** Writes that fail and then work again, a full or closed log, stop signals during entries, a cloned data folder, one folder inside another, and ports that are taken.
- **Typing.** Odd numbers, dates, addresses, paths and repeated flags, names that aren't UTF-8, and packets of 0 to 65,507 bytes. README.md's first example worked 12 times of 12.

### Bugs
**1. A chain of eight takes six hours to recover from an hour's hold-up, where README.md allows three.**
- Input: eight devices share a channel of 1,200 bits a second, with no delay or losses, and each names the one on either side of it. They agree on a season of 450 tallies, and the observers' names have 9 bytes. After 5 minutes, other traffic holds the channel for an hour. As that ends, Ann, at one end, runs `add 2026-09-15 osprey 1`.
- Right answer: all have it within about 3 hours. README.md gives 90 minutes after an hour's hold-up and 20 after one of 10 minutes, and says that "a chain of eight can take twice as long". It also steers people to a chain, with "name only those that may be near".
- What it did: all had it after 370 minutes, and even Bo, next door, only after 365. Three hours after the hold-up ended, the devices' own packets still made a queue of 18 minutes.
- I saw this in a scenario test of the real `main`, looking every 5 minutes. It uses the steps of src/crowd.tests: `hand_out_season`, `switch_all_on(8, naming: :both_sides)`, `wait(5m)` and `hold_channel(1h)`. Four orders of neighbors and starts gave the same times. The other layouts below had one run each.

| Each device names | Minutes after a hold-up of 10 | After one of 60 |
|-|-|-|
| README.md, for all the others | 20 | 90 |
| All the others | 20 | 85 |
| README.md, for a chain | 40 | 180 |
| Both sides, in a chain | **65** | **370** |
| Both sides, in a ring | **60** | **340** |
| Only the next, in a chain | 40 | **215** |
| Only Ann | 35 | **215** |

### For the owner to decide
I saw each of these, the second and third in simulation.
1. **Repeating a correction by `--id` can withdraw later sightings.** Ann has 5 ospreys, and `correct 2026-09-15 osprey 3` gets no answer because her peer is off. She starts it, adds 40, and repeats the correction with its id, which README.md calls safe. Her count goes from 45 to 3, not 43. Had the first try been saved, the same steps would leave 43, and she can't tell beforehand which it was.
2. **Naming two neighbors is much slower than naming all, even with no hold-up.** Eight devices swap a day's 15 tallies each in 30 minutes if all name each other, 70 in a chain and 110 in a ring. With 30 seconds of delay, every packet repeated and the longest names, that's 100 minutes, 6.5 hours and 14 hours. README.md's table is only for the first layout.
3. **One full disk keeps a shared channel busy.** Long after the other seven agreed, the eight devices used all of the channel's time, in place of three fifths. One entry still reached the seven in 6 to 8 minutes, in place of 4. Other users of the channel would notice, and so would batteries.
4. **A second `--day` or `--observer` silently replaces the first.** `totals --observer ann --observer bo` prints only Bo's birds, and no line names him. With the 15th open and the 16th closed, `status --day 2026-09-15 --day 2026-09-16` exits with 0. `--expect` and `--neighbor` can be repeated, so people may try it. A misspelled `--observer` prints `total 0` and exits with 0.
5. **Without `--data`, the tallies depend on where the peer is started.** Started in another folder, it begins empty, with a warning only in its log. After 5 ospreys before the restart and 5 after, Ann is told that her count is 5. README.md doesn't mention that default, or DATA_THERE.
6. **Some names are shown misspelled, though they were typed correctly.** `ψαραετός` (osprey) is shown as `ψαραετόσ`, and `Weißstorch` as `weissstorch`. The counts are right.
