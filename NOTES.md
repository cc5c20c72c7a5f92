# Notes

## Open questions
None.

## Rules that must always hold
1. Once entries stop and packets get through, even slowly, every peer shows the same totals, and they're what the observers entered, even between devices that never met. Upgraded devices then show the same status too, whatever any clock says.
2. No bird is counted twice, however often a packet is repeated.
3. An old, higher count never undoes my correction, whatever any clock says.
4. An entry that my device confirmed is never lost, even if its battery dies, and the command never tells me that it failed.
5. What I enter after a restart always counts, and is never taken for old news.
6. Only I can change my counts, and no count is ever below zero. Whoever has the ridge's key, or uses my device, is trusted, and that includes the name that they give as their own.
7. I can correct every bird that I entered, once my device has heard of it, whichever build saved it.
8. Repeating an entry as the command advised never withdraws a bird that I entered after its first try.
9. Neither my device alone nor up to eight on one channel ever jam a slow link so that no news gets across, whether or not some are off, and they get out of a long queue by themselves. That outranks how soon a device notices that a neighbor is back.
10. An upgrade never loses a bird or counts one twice, even while some devices haven't upgraded. My closed day stays closed, unless another spelling of my name has birds that day.
11. A device shows my day as closed only if it has exactly the counts that I closed it with, species by species, in whatever order packets arrive.
12. A written date means that date, and every device shows my birds under the date that my answer gave, whatever any clock or time zone says.

## Other rules
- Names that differ only in case, spacing or how an accent was typed are the same, and are shown in lower case. Any other spelling is another species. To mend one, correct its count to 0 and add it again.
- Unicode's default-ignorable characters, and control characters that aren't spacing, are dropped from every name.
- `I`, `i`, `İ` and `ı` are one letter, shown as `i`. Any dot that's added above it is dropped, and its other accents stay.
- Those three rules hold whichever build saved a name, and whichever peer passed it on. A peer that hasn't been upgraded still answers `add`, `correct`, `close` and `--observer` by its own rules. In its status, each spelling that it keeps apart has a line of its own, though an upgraded command shows them all by the one name.
- A species' name takes 1 to 64 bytes, and an observer's 1 to 32, of what's left. A typed name outside those limits is refused, even in a repeat by `--id`. A saved name with nothing left counts as `?`, so type `?` for it, whether it's a species or an observer. A saved name whose accents now take it over its limit is cut to fit.
- An entry is for at most a billion birds, and so are a device's sightings of one species and day between two restarts.
- The observer gives the day, and any date is accepted, even one that a wrong clock gave.
- Wherever a day is typed, `today` and `yesterday` work too, in any case. They go by the clock and time zone of the device that they're typed on, even with `--from`. If that zone is unknown, the command exits with 2 and enters nothing.
- A command turns the word into a date once, as it starts, and only ever sends or shows that date.
- A repeat by `--id` has to be for the same date, and after midnight the word means another. So an unconfirmed entry that was typed with a word says which date to repeat it with. If it's repeated with the word after midnight anyway, it's refused if the first try was saved, and otherwise a sighting or a closing goes to the new date.
- The repeat of a correction waits for a first try that's still being saved, and gets its answer, even a refusal. Once a repeat has said that it wasn't saved, the peer refuses any late copy of the first try until it's restarted, when no copy is left. That id can still be used for `add` or `close`.
- A total of zero isn't printed. With several days, each species also gets a line for all of them.
- Long totals come in several packets. Each day's line is exact, but an entry that's made meanwhile may be missing.
- Devices with the same observer's name share that observer's counts, so a replacement device can correct the old one's once it has heard of them. If two of them correct one tally before they've met, the larger withdrawal stands.
- A correction only lowers a count, and a higher one is refused. Missed birds are entered as a sighting.
- A correction withdraws only birds that its device has heard of.
- A closing is an entry, so rules 4 to 6 cover it. It changes no count, and covers my entries for that day that my device has heard of, whichever run or build saved them.
- Any change to one of my counts opens that day again, even if I undo it, and so does any entry in my name that the closing didn't cover. Two closings don't add up to one. An entry that changes no count changes no status, so adding 0 birds gives me no line.
- Any of my closings can show a day as closed. So a device that has all that an earlier one covered, and no more, shows it as closed even if a later closing arrives ahead of its entries.
- If two devices with my name correct one tally before they've met, a closing that covers the withdrawal that stands covers the other too.
- An entry says that a day is open again only if its own device showed the day as closed. A repeat doesn't say it, even one that the command sends by itself because the first answer was lost. Nor does an older build's command.
- A long status comes in several packets. Each line is from one moment, but two lines may be from different ones.
- Gossip without the ridge's key is ignored. Gossip that a stranger replays may be answered.
- Each peer is given its neighbors' addresses. There's no broadcast.
- A link that only works one way needn't carry news.
- Six devices on one slow channel swap a day's counts in 20 minutes, or in 30 with the longest names.
- A command repeats its request for about 12 seconds before it gives up.
- A neighbor whose last reply took over 0.8 seconds counts as slow, whether that was the link, a queue or its disk. A peer that names two compares with a slow one about every 21 seconds. One that names more does so only as often as it calls a silent one, which README.md gives.
- A peer swaps tallies with one slow neighbor at a time. Another goes ahead meanwhile only if it answers about as quickly as it ever has, so neighbors on separate slow links whose delay varies a lot may wait for each other. For a neighbor's first six replies after a start, a smaller difference is enough to make it wait.
- A neighbor has to be silent for 3 minutes, or lose one request 12 times over at least a minute, before the log says that it didn't answer. Only then is its name looked up again, in case its address has changed. The peer never stops trying.
- A peer remembers where an exchange was cut off only until it's restarted. Contacts that are all too short for a probe, one comparison and one offer may never carry any news.
- A peer whose disk is full confirms no entries and takes in no news. It still shows the totals that it has, and passes its tallies on, though perhaps only a packet of them in each exchange.
- Nothing is ever deleted. For a new season from zero, give every device a new data folder and a new key.
