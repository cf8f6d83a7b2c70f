# Notes

## Open questions

- **Does a promise outlive its connection?** The spec has the server decide whether a resumed download fits, so here it doesn't. A passenger who drops off frees the link, and resuming is a new request for the unacknowledged bytes.
- **Whose promise goes when a flight moves earlier?** The spec only asks for the fewest withdrawals. So one large film is withdrawn to save two small guides, even if the film's own flight didn't move.
- **Who checks a passenger's flight?** Nobody. The spec has no boarding passes, so a passenger may name any flight. Only staff may change the timetable.
- **What if a passenger's device is slower than the link?** Its turn goes to the next passenger, and its promise is withdrawn once it no longer fits.

## Rules that must always hold

1. Someone else's request never makes my promised download late, at the stated link speed.
2. My walk to the gate is never counted as time for downloading.
3. When I resume, only the bytes that I haven't acknowledged count against me.
4. When a flight moves earlier, as few promises as possible are withdrawn, and I'm told at once if mine is one.
5. What I'm sent is the file that I asked for, and I can check every piece of it.
6. If what I want fits, I get it. If only a smaller edition fits, I'm offered that.
7. A passenger who stalls doesn't cost me my download.
