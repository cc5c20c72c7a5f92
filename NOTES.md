# Notes

## Open questions
None.

## Rules that must always hold
1. Once entries stop and packets get through, even slowly, every peer shows the same totals, and they're what the observers entered, even between devices that never met. Upgraded devices then show the same status too, whatever any clock says.
2. No bird is counted twice, however often a packet is repeated.
3. An old, higher count never undoes my correction, whatever any clock says.
4. An entry that my device confirmed is never lost, even if its battery dies, and the command never tells me that it failed.
5. What I enter after a restart always counts, and is never taken for old news.
6. Only I can change my counts, and no count is ever below zero. Whoever has the ridge's key, or uses my device, is trusted, and that includes the name that they give as their own.
7. I can correct every bird that I entered, once my device has heard of it, whichever build saved it.
8. Repeating an entry as the command advised never withdraws a bird that I entered after its first try.
9. Neither my device alone nor up to eight on one channel ever jam a slow link so that no news gets across, whether or not some are off, and they get out of a long queue by themselves. That outranks how soon a device notices that a neighbor is back.
10. An upgrade never loses a bird or counts one twice, even while some devices haven't upgraded. My closed day stays closed, unless another spelling of my name has birds that day.
11. A device shows my day as closed only if it has exactly the counts that I closed it with, species by species, in whatever order packets arrive.
12. A written date means that date, and every device shows my birds under the date that my answer gave, whatever any clock or time zone says.

## Other rules
### Names
- Names are the same if they differ only in case, spacing, how an accent was typed or a dot that's added above an `i`. Unicode's default-ignorable characters, and control characters that aren't spacing, are dropped. That holds whichever build saved a name, and whichever peer passed it on.
- A species' name takes 1 to 64 bytes, and an observer's 1 to 32, of what's left. A typed name outside those limits is refused, even in a repeat by `--id`. A saved name with nothing left counts as `?`, and one whose accents now take it over its limit is cut to fit.
- In an older peer's status, each spelling that it keeps apart has a line of its own, though an upgraded command shows them all by the one name.
- Devices with the same observer's name share that observer's counts. If two of them correct one tally before they've met, the larger withdrawal stands, and a closing that covers it covers the other too.

### Commands
- Only `--neighbor` and `--expect` can be given twice, and any other option is then mistyped, even with the same value. So is `--expect` without `--day`.
- An entry is for at most a billion birds, and so are a device's sightings of one species and day between two restarts. A correction that would raise a count is refused.
- If the output of `add`, `correct` or `close` is lost, its confirmation goes to standard error. `totals` and `status` fail if theirs is.
- A total of zero isn't printed. With several days, each species also gets a line for all of them.
- Long totals or a long status come in several packets. Each line is from one moment, but two lines may be from different ones.

### Days
- Any date is accepted. `today` and `yesterday`, in any case, go by the clock of the device that they're typed on, even with `--from`, and by its time zone or the one that TZ names. With no zone setting at all that's UTC, but a broken link at /etc/localtime is an unknown zone.
- A command only ever sends or shows the date that a word meant as it started. If it's repeated by `--id` with the word after midnight, it's refused if the first try was saved, and otherwise a sighting or a closing goes to the new date.

### Repeats
- The repeat of a correction waits for a first try that's still being saved, and gets its answer, even a refusal. Once a repeat has said that it wasn't saved, the peer refuses any late copy of the first try until it's restarted, when no copy is left. That id can still be used for `add` or `close`.

### Closings
- A closing is an entry, so rules 4 to 6 cover it. It covers my entries for that day that my device has heard of, whichever run or build saved them.
- A change to one of my counts opens the day even if I undo it, and so does any entry in my name that the closing didn't cover. An entry that changes no count changes no status, so adding 0 birds gives me no line.
- Any one of my closings can show a day as closed, even if a later closing arrives ahead of its entries. Two closings don't add up to one.
- An entry says on standard error that a day is open again only if its own device showed the day as closed. A repeat doesn't say it, even one that the command sends by itself because the first answer was lost. Nor does an older build's command.

### Gossip
- Gossip without the ridge's key is ignored.
- Six devices on one slow channel swap a day's counts in 20 minutes, or in 30 with the longest names.
- A neighbor whose last reply took over 0.8 seconds counts as slow, whether that was the link, a queue or its disk. A peer that names two compares with a slow one about every 21 seconds, and one that names more every 15 to 16 seconds for each.
- A slow neighbor doesn't hold up a fast one, but a peer swaps tallies with one slow neighbor at a time. Another goes ahead meanwhile only if it answers about as quickly as it ever has, so neighbors on separate slow links whose delay varies a lot may wait for each other. For a neighbor's first six replies after a start, a smaller difference is enough to make it wait.
- A neighbor has to be silent for 3 minutes, or lose one request 12 times over at least a minute, before the log says that it didn't answer. Only then is its name looked up again, in case its address has changed. The peer never stops trying.
- An exchange carries on where the last one was cut off, unless the peer has been restarted. Contacts that are all too short for a probe, one comparison and one offer may never carry any news.

### The disk
- A peer whose disk is full confirms no entries and takes in no news. It still shows the totals that it has, and passes its tallies on, though perhaps only a packet of them in each exchange.
- Nothing is ever deleted. For a new season from zero, give every device a new data folder and a new key.
