# Notes

## Open questions
- **Who may gossip?** SPEC.md lets anyone ask for totals, but lets observers correct only their own counts. So the ridge's devices share one key, and gossip without it is ignored. Whoever has the key is trusted, and that includes the name that they give as their own.
- **May a correction raise a count?** SPEC.md only speaks of downward ones, so a higher one is refused. Missed birds are entered as a sighting.
- **How does a peer find its neighbors?** SPEC.md doesn't say, so each is given their addresses. There's no broadcast.

## Rules that must always hold
1. Once entries stop and packets get through, every peer shows the same totals, and they're what the observers entered, even between devices that never met.
2. No bird is counted twice, however often a packet is repeated.
3. An old, higher count never undoes my correction, whatever any clock says.
4. An entry that my device confirmed is never lost, even if its battery dies.
5. What I enter after a restart always counts, and is never taken for old news.
6. Only I can change my counts, and no count is ever below zero.
