# Reviews

## 2027-01-08, at 4b878bb

There are two bugs, and three gaps for the owner to decide.

Everything ran against the built program on real sockets. Below, the link is 10,000 kB/s, and a MB is 1,000,000 bytes. The phones together read no faster than the link, taking turns piece by piece. They have 64 KiB receive buffers, and acknowledge each piece unless it says otherwise. Times count from the first promise.

### Bug 1: after a second's pause, a phone is sent nothing more, and loses its download

**Beside an honest slow phone.**

1. Ann, with 30.5 s to go, states `SPEED 1000` and is promised a 30 MB guide. She keeps up.
2. Bo, with 35 s to go and no stated speed, is promised a 100 MB film.
3. After 2 s, Bo reads nothing for 1 s, and then reads at full speed again.

- **Right answer:** the film is `DONE` by about 14 s, since it takes 11.1 s with no pause. README.md says that a pause costs at most its length and 2 s, and rule 9 says that it doesn't cost the download. There's ample time for both, as Ann only uses a tenth of the link.
- **What it did:** Bo's last piece came at 3.1 s, at 19 MB. He acknowledged it and got nothing more, with 90% of the link idle, until `WITHDRAWN film/hd behind` at 27 s.

That happened on all eight tries, with pauses of 1 s to 3 s, with default buffers, and with 30.7 s for Ann. With an hour to go, Bo was `DONE` at 37.8 s, so the second's pause cost him 27 s. It didn't happen when Bo could read faster than the link, or when Ann had 2 s to spare. But with those 2 s, four phones that paused together for 6 s all got nothing for 21 s after they woke.

**Beside a stranger who rebooks.** This needs no tight promise.

1. Eve, with an hour to go, is promised a 2 MB map, and reads it without acknowledging it.
2. She sends `SPEED 1`, and rebooks to a flight that she should have left for a minute ago. From then on she acknowledges 55 more bytes every 50 ms, which she could keep up for half an hour.
3. Bo, with 30 s to go, is promised the film. After 4 s, he reads nothing for 1.5 s.

- **Right answer:** `DONE` at about 12 s, as it is if Eve does all the same but doesn't rebook. Neither her rebooking (rule 1), her speed (rule 11) nor his pause (rule 9) may cost him the film.
- **What it did:** Bo's last piece came at 5.8 s, at 41 MB. The link was then idle until `WITHDRAWN film/hd behind` at 24.4 s. The same happens with no `REBOOK`, if Eve starts with 3 s to go.

NOTES.md does let a passenger who lags be held back. But in both cases Bo had read and acknowledged all that he was sent.

### Bug 2: a `REBOOK` doesn't count while the phone has paused, so the old flight still takes its download

1. On KL1, with 10 s to go, I'm promised a 50 MB film. Nobody else is there.
2. After 1 s, my phone reads nothing for 8 s.
3. At 3 s, I send `REBOOK KL2`, which has an hour to go. There's still time for the film on KL1 then.

- **Right answer:** `BOARDING` for KL2, and `DONE` at about 13 s, as when staff delay KL1 by an hour at that same moment. The ticket says that I may send `REBOOK` at any time, and that a later flight never costs me a download (rule 15).
- **What it did:** when I read on at 9 s, I got `WITHDRAWN film/hd behind`, and only then `BOARDING` for KL2. That happened on all three tries, one of them with default buffers.

Changes to the old flight still reach me too, against the ticket's case 5. With 20 s to go on KL1, I pause from 1 s to 4 s, and at 2 s rebook to a KL2 with 60 s to go. At 3 s, staff move KL1 to a minute ago. I should hear nothing of that, and keep the film. On both tries I got `WITHDRAWN film/hd moved`, `BOARDING` for KL1, and then `BOARDING` for KL2.

### For the owner to decide

README.md or NOTES.md allows each of these, but each cost a passenger a download.

1. **Should a later flight be able to leave me less time to spare?** With 20 s to go, I'm promised 50 MB, ahead of someone with 27 s to go and 200 MB. My phone takes 5,000 kB/s, and states no speed. Left alone, I'm `DONE` at 9.9 s, and they're in time too. If after 1 s I rebook to a flight with 27.1 s to go, I'm moved behind them, and withdrawn as `behind` at 25.4 s. A fast phone that pauses for 3 s at 30 MB also finishes only if it doesn't rebook. The ticket's "never costs me a download" makes no exception for these phones, and README.md only warns of this for delays.
2. **Should an earlier flight take a download that's in time where it stands?** A phone with 42 s to go states 1,000, and is promised 40 MB. With 60 s to go, I'm promised 50 MB. After 1 s I rebook to a flight with 41 s to go, and get `WITHDRAWN film/hd moved`, with under 5 s of the film left. I'd have made the slow phone late by going ahead of it. But if I stayed behind it, we'd both be in time by README.md's own sums, and I'd have over 30 s to spare. The ticket says that I keep "as many as there is time for".
3. **Should the room for stalled phones take a download at a rebooking?** This is the open question in NOTES.md. Twelve phones with an hour to go have stalled. I have 4 s of a film left, and rebook to a flight with 14 s to go. The film is withdrawn as `moved`, though I was already first in line.

### What else was tried, with no fault found

- Eight one-minute random runs of wishes and rebookings, by seven fast and slow phones that keep up. Every promise was `DONE` in time, or withdrawn at its own passenger's rebooking to an earlier flight. A `DONE` within 0.8 s of a rebooking wasn't timed, since its last piece may already have been written.
- Three random runs of thousands of wish lists, rebookings, speeds, resumes, cancels, pauses and flight changes, on links of 3, 100 and 10,000 kB/s. There was no panic, `ERR down` or bad checksum.
- Rebooking ahead of a promise that then has 60 ms to spare. Stalling or reading slowly after rebooking ahead of one with 400 ms. Rebooking from phones that read only 100 to 2,000 kB/s.
- 998 slow phones that rebook at once and then all disconnect, beside a film that ended on time.
- Malformed `REBOOK` lines, the longest names, the years 0 and 9999, a leap second, and a pipe and names that aren't UTF-8 in the media folder.
- Killing the server in mid-download. The timetable was kept, and the download resumed.
