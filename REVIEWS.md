# Reviews

## 2027-01-08, at 4b878bb

There are two bugs, and three gaps for the owner to decide.

Everything ran against the built program on real sockets. Below, the link is 10,000 kB/s, and a MB is 1,000,000 bytes. The phones together read no faster than the link, taking turns piece by piece. They have 64 KiB receive buffers, and acknowledge each piece unless it says otherwise. Times count from the first promise.

### Bug 1: after a second's pause, a phone is sent nothing more, and loses its download

**Beside an honest slow phone.**

1. Ann, with 30.5 s to go, states `SPEED 1000` and is promised a 30 MB guide. She keeps up.
2. Bo, with 35 s to go and no stated speed, is promised a 100 MB film.
3. After 2 s, Bo reads nothing for 1 s, and then reads at full speed again.

- **Right answer:** the film is `DONE` by about 14 s, since it takes 11.1 s with no pause. README.md says that a pause costs at most its length and 2 s, and rule 9 says that it doesn't cost the download. There's ample time for both, as Ann only uses a tenth of the link.
- **What it did:** Bo's last piece came at 3.1 s, at 19 MB. He acknowledged it and got nothing more, with 90% of the link idle, until `WITHDRAWN film/hd behind` at 27 s.

That happened on all eight tries, with pauses of 1 s to 3 s, with default buffers, and with 30.7 s for Ann. With an hour to go, Bo was `DONE` at 37.8 s, so the second's pause cost him 27 s. It didn't happen when Bo could read faster than the link, or when Ann had 2 s to spare. But with those 2 s, four phones that paused together for 6 s all got nothing for 21 s after they woke.

**Beside a stranger who rebooks.** This needs no tight promise.

1. Eve, with an hour to go, is promised a 2 MB map, and reads it without acknowledging it.
2. She sends `SPEED 1`, and rebooks to a flight that she should have left for a minute ago. From then on she acknowledges 55 more bytes every 50 ms, which she could keep up for half an hour.
3. Bo, with 30 s to go, is promised the film. After 4 s, he reads nothing for 1.5 s.

- **Right answer:** `DONE` at about 12 s, as it is if Eve does all the same but doesn't rebook. Neither her rebooking (rule 1), her speed (rule 11) nor his pause (rule 9) may cost him the film.
- **What it did:** Bo's last piece came at 5.8 s, at 41 MB. The link was then idle until `WITHDRAWN film/hd behind` at 24.4 s. The same happens with no `REBOOK`, if Eve starts with 3 s to go.

NOTES.md does let a passenger who lags be held back. But in both cases Bo had read and acknowledged all that he was sent.

### Bug 2: a `REBOOK` doesn't count while the phone has paused, so the old flight still takes its download

1. On KL1, with 10 s to go, I'm promised a 50 MB film. Nobody else is there.
2. After 1 s, my phone reads nothing for 8 s.
3. At 3 s, I send `REBOOK KL2`, which has an hour to go. There's still time for the film on KL1 then.

- **Right answer:** `BOARDING` for KL2, and `DONE` at about 13 s, as when staff delay KL1 by an hour at that same moment. The ticket says that I may send `REBOOK` at any time, and that a later flight never costs me a download (rule 15).
- **What it did:** when I read on at 9 s, I got `WITHDRAWN film/hd behind`, and only then `BOARDING` for KL2. That happened on all three tries, one of them with default buffers.

Changes to the old flight still reach me too, against the ticket's case 5. With 20 s to go on KL1, I pause from 1 s to 4 s, and at 2 s rebook to a KL2 with 60 s to go. At 3 s, staff move KL1 to a minute ago. I should hear nothing of that, and keep the film. On both tries I got `WITHDRAWN film/hd moved`, `BOARDING` for KL1, and then `BOARDING` for KL2.

### For the owner to decide

README.md or NOTES.md allows each of these, but each cost a passenger a download.

1. **Should a later flight be able to leave me less time to spare?** With 20 s to go, I'm promised 50 MB, ahead of someone with 27 s to go and 200 MB. My phone takes 5,000 kB/s, and states no speed. Left alone, I'm `DONE` at 9.9 s, and they're in time too. If after 1 s I rebook to a flight with 27.1 s to go, I'm moved behind them, and withdrawn as `behind` at 25.4 s. A fast phone that pauses for 3 s at 30 MB also finishes only if it doesn't rebook. The ticket's "never costs me a download" makes no exception for these phones, and README.md only warns of this for delays.
2. **Should an earlier flight take a download that's in time where it stands?** A phone with 42 s to go states 1,000, and is promised 40 MB. With 60 s to go, I'm promised 50 MB. After 1 s I rebook to a flight with 41 s to go, and get `WITHDRAWN film/hd moved`, with under 5 s of the film left. I'd have made the slow phone late by going ahead of it. But if I stayed behind it, we'd both be in time by README.md's own sums, and I'd have over 30 s to spare. The ticket says that I keep "as many as there is time for".
3. **Should the room for stalled phones take a download at a rebooking?** This is the open question in NOTES.md. Twelve phones with an hour to go have stalled. I have 4 s of a film left, and rebook to a flight with 14 s to go. The film is withdrawn as `moved`, though I was already first in line.

### What else was tried, with no fault found

- Eight one-minute random runs of wishes and rebookings, by seven fast and slow phones that keep up. Every promise was `DONE` in time, or withdrawn at its own passenger's rebooking to an earlier flight. A `DONE` within 0.8 s of a rebooking wasn't timed, since its last piece may already have been written.
- Three random runs of thousands of wish lists, rebookings, speeds, resumes, cancels, pauses and flight changes, on links of 3, 100 and 10,000 kB/s. There was no panic, `ERR down` or bad checksum.
- Rebooking ahead of a promise that then has 60 ms to spare. Stalling or reading slowly after rebooking ahead of one with 400 ms. Rebooking from phones that read only 100 to 2,000 kB/s.
- 998 slow phones that rebook at once and then all disconnect, beside a film that ended on time.
- Malformed `REBOOK` lines, the longest names, the years 0 and 9999, a leap second, and a pipe and names that aren't UTF-8 in the media folder.
- Killing the server in mid-download. The timetable was kept, and the download resumed.

## 2027-01-08, a second review, at 413c72b

The code is the same as above, and this review looked where that one didn't. There are two more bugs, and five more gaps for the owner to decide.

Everything ran against the built program on real sockets. The phones share the link evenly, have 64 KiB receive buffers, and acknowledge each piece. This time replies and notices take their share of the link too, though `PIECE` lines don't unless it says so. The link is 10,000 kB/s unless it says otherwise, and times count from the first promise.

### Bug 3: a stranger who keeps asking for the titles takes my promised film

The link is 1,000 kB/s, as in README.md's example. There are 100 titles, with names like `city-guide-042`.

1. Ann, with 25 s to go, is promised a 20 MB film. She reads all that the link gives her.
2. Eve, with an hour to go, asks for no download. On one connection she sends `TITLES`, and sends it again at each `END`.

- **Right answer:** the film is `DONE` in time. It takes 20 s without Eve. SPEC.md says that a new request never makes an existing promise late (rule 1), and NOTES.md that a flood of requests "delays answers and not downloads".
- **What it did:** it sent Eve 5.4 MB of answers, a third of the link. At 16.4 s Ann got `WITHDRAWN film/hd behind`, with 11 MB of the film.

That happened on all four tries, one of them with default buffers for Ann. If Eve's answers bypass the link, the film is `DONE` at 20 s. These also took the film:

- Five such connections, even when Ann had 60 s to go.
- In a kiosk with only the film, one connection that repeats a `WANT` of 20 missing titles, 19 of them with names of 64 letters.
- At 10,000 kB/s with a 200 MB film, one connection and 500 titles of 30 characters. With the shorter names it only cost her 2.5 s.
- At that speed, with 21 s for Ann, a staff feed that delays the flights of 100 other passengers, some 4,000 times a second (rule 13). If their `BOARDING` lines bypass the link, she's in time.

### Bug 4: after a phone lowers its speed, an earlier flight withdraws two promises where one would do

1. Ann, with ten minutes to go, is promised a 12 MB guide and a 3 MB map, in that order.
2. At 1 s she sends `SPEED 100`, and from its reply on she reads at just that speed. Nothing is withdrawn.
3. At 2 s Bo, who has to leave at 30 s, is promised a 180 MB film.
4. At 3 s, staff move Ann's flight so that she has to leave at 35 s.

- **Right answer:** only the map is withdrawn, as `moved` (SPEC.md and rule 4). Ann has 32 s, and needs 12.5 s for the rest of the guide and 30 s for the map, so she loses one whatever happens to Bo. His remaining 17 s and then her guide fit, even by README.md's sums.
- **What it did:** Bo got `WITHDRAWN film/hd moved` at once. Ann got `BOARDING` and kept both, against rule 10. Two seconds after that line she got `WITHDRAWN map/hd behind`, so Bo lost his film for nothing.

That happened on all five tries, one of them with default buffers. Without Bo, she's still not told of the map at the change. If she rebooks to such a flight, only the map goes and the film is `DONE` at 20 s. The same is true if she states 100 from the start, and has as much of a guide left at the change.

### For the owner to decide

README.md or NOTES.md allows each of these, but each can hurt a passenger.

4. **Should one bad piece cost a slow phone its download?** Two of us on one flight have 30 s to go. I state 1,000 and am promised 20 MB, and then the other is promised 200 MB. Left alone, we're `DONE` at 20 s and 22 s. If at 2 s I send `RESUME`, as README.md says to after a bad piece, I get `REFUSED guide time`. Coming back at once with my pass ends the same way.
5. **Should people who ought to have left still keep others out?** Twenty connections each read a 9 MB guide, acknowledge none of it, and stay open. Over a minute after their time to leave, a 10 s film with 25 s to go is refused with `time`. The link had been idle for 87 s, and they had nothing left to draw.
6. **Should a file that's still being copied in be promised?** With 5 MB of a 50 MB film written, and the copy pausing for 2 s, I'm promised 5 MB and get `DONE`. Nothing tells me that it's a tenth of the film. README.md doesn't warn staff to copy under a name with a leading dot, and then rename it.
7. **Should a phone's stated speed cover the `PIECE` lines?** A phone that can take 10 kB/s in all states `SPEED 10`, and is promised 400 kB with 42 s to go. It's sent 777 pieces, whose lines add 7%, and is `DONE` at 42.7 s with no warning.
8. **Should a promise have a small margin?** In a random run, a fast phone that kept up was promised 5.6 MB with 90 ms to spare. It was withdrawn as `behind` at its time to leave, with 5.2 MB.

### What else was tried, with no fault found

- Sixteen random runs of 70 s, by eight fast and slow phones that keep up, with wishes, cancels, reconnections and staff's changes, and in half of them new speeds. Of some 2,400 promises, none was `DONE` over 0.3 s late. Only the one in question 8 was withdrawn as `behind` other than at its own `SPEED`.
- The server's clock set back by 2 s and an hour, and forward by 2 s, a minute and an hour, during three downloads that still had time. Stopping the server for 3 s.
- A disk that refuses writes and then recovers, during a download. Staff got `ERR down`, nobody heard of that change, and the next was saved. I didn't try a disk that hangs.
- A second server on the same data, a changed byte in the saved timetable, and one cut short after a clean stop. Each refused to start. One cut short after a kill started with the flights before the cut, and logged the torn end.
- A promised file replaced by a pipe, a folder or a link, or removed with its folder. Each was withdrawn at its turn, and the others were `DONE`.
- 2,500 strangers, silent or with a `HELLO`, at README.md's limit of 2,200 files. Two downloads ended in time, and staff could connect.
- Requests in mid-download at up to 100,000 kB/s, a shutdown in mid-download, 134,000 changes to other flights beside 9,980 promises, and forgetting 99,990 flights at once beside a promise with 0.4 s to spare.
