# Notes

## Rules that must always hold

1. At the stated link speed, no other passenger makes my promised download late or costs me a promise, whether by a request, a rebooking, a stall or a stated speed, true or false. They can cost me only the answers' allowance in README.md, and a second of the link's time for bytes that were already written to them. When staff make someone leave earlier, rule 4 comes first.
2. At my stated speed, each promise to me ends by my time to leave, whoever has kept a place, and after any rebooking. My walk to the gate is never counted as time for downloading.
3. When I resume, only the bytes that I haven't acknowledged count against me.
4. When staff move a flight earlier, as few promises as possible are withdrawn, whatever the phones' speeds, even after one has changed, and I'm told at once if mine is one.
5. More time never costs anyone a download, whether it comes from a later boarding time, a nearer gate, a shorter walk or a rebooking.
6. If what I want fits, I get it. If only a smaller edition fits, I'm offered that.
7. What I'm sent is the file that I asked for, and I can check every piece of it.
8. The kiosk never goes on sending me a download that it knows will be late.
9. If my phone keeps to its stated speed, it's never held back, or withdrawn as `behind` for another's sake. If I have time to spare, a short pause doesn't cost me my download either, whoever else is there. Rule 1 comes first, if there's no longer time for both me and those after me.
10. My `REBOOK`, `SPEED` and `CANCEL` count within a second, in the order sent, whether or not I'm reading, up to the limits in README.md.

## Other rules

These are the rules that neither SPEC.md nor README.md gives.

### Wishes and resuming

- Earlier wishes in a list get the first pick of the link's time. An offer is the largest smaller edition that fits.
- A later wish for a title that has only been offered is answered as if that offer hadn't been made. A refusal leaves the offer standing.
- The offers that stand at the end of a reply fit together, so one may keep out a later wish in the list. They reserve nothing after that.
- What a slow phone has been handed early counts at its own speed. For a wish, so does all that it has outstanding.
- Bytes are outstanding from their turn until they're acknowledged. The written pieces of a download that has ended stay so until the system has delivered them, or the connection ends.
- A promise ends with its connection, and neither promises nor passes are saved. The device remembers how much it has acknowledged, so resuming works after a restart.
- A `RESUME` needs the same room as a wish to keep its place. If it can't keep it, it gives up its promise first, even if the new request is then refused. A download that has had its last turn stands ahead of those with the same time that were promised after it.

### The line

- A slow phone's downloads don't move forward again when the last of them ends or the speed is raised, since that could make someone else late. An offer moves nothing.
- A kept place is the earliest time to leave that the passenger has had since they last stood by their own. It outlasts a `RESUME`, a `CANCEL` or a withdrawal. Someone with no download when they're delayed has none to keep.
- A further wish goes just after the passenger's last promise at a kept place, even if others have that same time. If none is left, it goes after those others.
- A passenger who rebooks to a later flight, and stands by its time to leave, goes ahead of others who have just that time. One who moves forward goes after them.

### Withdrawals

- A lower speed or a rebooking measures a download by what's left to write, and withdraws the newest of equals first. A lower speed counts the passenger's own outstanding bytes, and nobody else's.
- When staff make a passenger leave earlier, a download of theirs goes first if their speed couldn't send the rest in time, counting the pieces that their device has yet to take. A slow phone that can't take all that's outstanding and the rest of its downloads by then keeps as many as it can take. Of equally many, it keeps those that have had their last turn, and then the smallest and oldest.
- After that, the fewest withdrawals come first, whoever's flight moved, and then the fewest bytes left to send. While no slow phone has a promise, the one with the most left goes, from among the late one and those ahead of it, and the newest of equals.
- A change to the timetable keeps no room for stalled phones. What's been written to them can still cost a moved promise the time that README.md gives.
- A withdrawn promise doesn't come back by itself if the flight is then delayed.
- Bytes that the link was handed early aren't taken back. Once a download's last piece has been written to its connection, no change of gate, rebooking or time to leave withdraws it.
- If the server itself is held up for longer than the link's backlog lasts, the promises that no longer fit are withdrawn as `behind`.

### Phones that fall behind

- A passenger lags once they've over 750 ms outstanding at their own speed, less the time since their last turn. A slow phone doesn't lag while it draws over 90% of its speed.
- A passenger who has lagged is crowded for as long as the link is full and nobody draws clearly faster. Full is over 90% of the stated speed, going by ACKs, and clearly faster is by about a third of that speed. Nobody after a crowded passenger gets a turn, even once that passenger has had their last, as far as every promise can wait.
- Once the link has been full for two seconds, a crowded passenger gets no turns until they've caught up, provided that everyone who isn't at fault has 1.75 s to spare.
- A passenger who lags is at fault, unless they're crowded and no more than 250 ms of the link's time has gone unused since they began to fall behind. One who isn't at fault doesn't share the link with a later promise that can't wait, apart from their last 250 ms.
- A passenger has proved slow once 500 ms has gone unused, not counting their pauses of over 250 ms. Until they catch up, a slow phone then doesn't count as crowded. Any other only does after the link has been full for a second, and while everyone who isn't at fault has 750 ms to spare.
- A slow phone that's back at its speed with over 750 ms outstanding, after a pause or a crowd, gets no turns until that's down to 400 ms. Its share of the link isn't lent meanwhile, or while it draws its last pieces, as far as every promise can wait. It counts as crowded then if the link is full and others have over 100 ms of it to draw.
- A passenger who lags is held back, and sent no pieces, while someone with an earlier place, who is crowded or has kept up in the last two seconds, couldn't wait for all that's outstanding. Nobody is held back for a passenger whose time is up. Once they've drawn all that they were sent, the rest goes back in line at its old place, if every promise is then in time.
- If a passenger who isn't at fault still couldn't wait, those who are, and have no later place, lose downloads as `behind`, until there's time. The one who has gone longest without a turn goes first, and loses their largest.

### Requests and answers

- Passengers' requests are carried out in at most about half of the server's time, so a flood of them delays answers and not downloads. Those about media have a line of their own. One `ACK` for each piece skips both lines. A passenger with 256 requests, or 16 kB of them, yet to be carried out holds up their own later `ACK`s.
- The reserved half of the answers' allowance goes to the shortest answer first, and the rest to everyone in turn, 4 kB at a time. A connection asks "now and then" until its answers have spent a second longer waiting than not, and counts so again after a quiet second or two.
- A request is carried out even while earlier answers wait, so a promise's time runs while its `PROMISED` waits. Its pieces and its withdrawal wait with it.
- News of a flight that overtakes a `REBOOK`'s reply is repeated after it.
- A connection is written no more answers while 8 kB of them are undelivered.

### Media and the timetable

- A file's version is its size and the times that it was modified and last changed in any way. So a `chmod` or a new hard link also withdraws its downloads as `changed`, and they start again from nothing.
- Empty files, links (to a file or to a title's folder) and names that the protocol can't carry aren't offered.
- A change to the timetable counts once it's saved, so passengers aren't told of it while the disk is full or hung. After `ERR down`, staff should send it again.
