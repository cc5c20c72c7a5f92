# Reviews

## 2027-01-07, of 7d83c97
I found two bugs, both narrow. Neither loses a bird or stops the peers from agreeing.

### What I tried
- **Days.** `today` in every zone of the zone database, against `date`, and 35 odd values of TZ. The first and last dates, and in simulation, restarts with the clock in 2099 and 1970.
- **Gossip.** Four built peers in a chain, through relays that lose, repeat and reorder packets, with 2,500 random commands and kills. Their totals and status matched a model. In simulation, eight devices in a star and in a chain agreed at 1,200 bits a second, also with delay and losses.
- **Callers.** 600 entries, 32 at a time, with each id sent three times. 40,000 damaged or replayed packets from a stranger. Two devices with one name.
- **Saved data.** Each file cut short, damaged and removed. The folder replaced while in use, reached through a link, and opened twice. A restored backup, and in simulation, a restart with a full disk.
- **Names and sizes.** Several alphabets, control characters, and names such as `CLOSED` and `total`. With 20,000 tallies of a billion birds and the longest names, `totals` took 0.1 s, and a new peer caught up in 2 s.

### Bugs
**1. If the file of the device's own time zone is missing, `today` goes by UTC with no warning.**
- Input: TZ is unset, and /etc/localtime is a link to /usr/share/zoneinfo/America/New_York, which isn't there, as when the zone files have been removed. At 01:30 UTC on 2026-09-16, which is 21:30 the day before in New York, run `hawks add today osprey 1`.
- Right answer: it says that the zone is unknown, exits with 2 and enters nothing, as TICKET.md, NOTES.md and README.md all say. It does so if TZ names a zone whose file is missing.
- What it did: it printed `your count of osprey on 2026-09-16 is 1` and exited with 0, so the evening's birds go to the next day. Once the file was there, the same command said 2026-09-15.
- I saw this in a scenario test of the real `main`, with the link made by `file_details.make_symlink`. I didn't change a real machine's /etc/localtime.

**2. Turkish names that differ only in case count as different names.**
- Input: `hawks add 2026-09-15 şahin 5` (a buzzard), and then `hawks correct 2026-09-15 ŞAHİN 0`.
- Right answer: the total is 0, since NOTES.md says that names which differ only in case are the same.
- What it did: it printed `your count of şahi̇n on 2026-09-15 is 0` and exited with 0, but the 5 birds stayed. After `add 2026-09-15 ŞAHİN 2`, the totals have two lines that look alike, `şahin 5` and `şahi̇n 2`. The second has U+0307 after its i.
- Observers are hit too, even with just a first capital. After `serve --observer İpek`, an entry and a closing, `status --day 2026-09-15 --expect ipek` lists her twice, as `no news` and as `closed`, and exits with 4. So README.md's waiting loop never ends. `totals --observer ipek` prints `total 0`. `Işıl` and `ışıl` are two observers as well.

### For the owner to decide
I saw each of these. They follow from how the program is meant to work, but could hurt a user.
1. **A repeat by `--id` counts twice after a backup is restored.** Ann's `add` of 5 eagles gets no answer, but is saved and reaches Bo. She restores an earlier backup, catches up, and repeats it with the id, which she was told "will count just once". Her count is 10.
2. **An interrupted entry gives no id.** With the peer held up, Ctrl-C during `add 2026-09-15 merlin 5` prints nothing, and the 5 are saved later. Whoever types it again counts them twice.
3. **Closing the wrong day can't be taken back.** `close today` just after midnight closes the new day with 0. Ann then adds 40 ospreys that day, out of Bo's range. His `status --expect ann` for it shows `ann 0 closed` and exits with 0, so the day looks ready to report.
4. **A repeated closing says `you closed`, and exits with 0, though the day is open.** That happens with `close --id` if an entry came between the two tries. Only `status` shows it.
5. **The answer to `totals --from` isn't signed.** A relay without the key changed `osprey` to `merlin`, and the command printed that. `status --from` is asked in the same way. README.md doesn't warn of it.
6. **A correction to 0 of a misspelled species succeeds.** With 5 ospreys, `correct 2026-09-15 ospery 0` says that the count is 0, and the 5 stay. `Cooper's hawk` and `Cooper’s hawk`, with a curly apostrophe, are two species too.
