# Notes

## Open questions

- Is 1% of the link, and 0.1 s more, the right allowance for answers? For now it is. A smaller one would protect long, tight promises better, and keep newcomers waiting longer beside them.

## Rules that must always hold

1. Someone else's request never makes my promised download late, at the stated link speed, and nor do the answers to any number of them, beyond the allowance in README.md. A rebooking is a request, so only the passenger who rebooks can lose a download by it.
2. My walk to the gate is never counted as time for downloading.
3. When I resume, only the bytes that I haven't acknowledged count against me.
4. When staff move a flight earlier, as few promises as possible are withdrawn, whatever the phones' speeds, even after one has changed, and I'm told at once if mine is one.
5. What I'm sent is the file that I asked for, and I can check every piece of it.
6. If what I want fits, I get it. If only a smaller edition fits, I'm offered that.
7. A passenger who stalls, and then wakes, doesn't cost me my download. Bytes already written to them cost me at most a second of the link's time, whenever they wake.
8. The kiosk never goes on sending me a download that it knows will be late.
9. If my phone can take its stated speed and I have time to spare, a short pause doesn't cost me my download, whoever else is there. Rule 7 comes first, if there's no longer time for both me and those after me.
10. At my stated speed, each promise to me ends by my time to leave, whoever has kept a place.
11. No speed that someone else states, true or false, costs me a promise, beyond the second in rule 7. When staff make someone leave earlier, rule 4 comes first.
12. If my phone keeps to its stated speed, it's never held back, or withdrawn as `behind` for another's sake.
13. A later boarding time, a nearer gate or a shorter walk never costs anyone a promise.
14. After rebooking, each promise that I keep ends by my new time to leave, at my stated speed.
15. Rebooking to a flight that I can leave later for never costs me a download.
16. My `REBOOK`, `SPEED` and `CANCEL` count within a second, in the order sent, whether or not I'm reading, up to the limits in README.md.

## Other rules

- A promise has no margin. One with no time to spare can end a little late, or be withdrawn as `behind` near its end. Staff can add a margin to the walk.
- A promise ends with its connection. Resuming is a new request for the unacknowledged bytes.
- A passenger's speed is the link's until they state a lower one, and then their phone is called slow. It covers all of their downloads, and ends with the connection.
- A download is in time if others' bytes ahead of it at the link's speed, and then its passenger's own at their speed, end by the time to leave. What a slow phone has been handed early counts at its own speed too, and for a wish, so does all that it has outstanding.
- A slow phone's downloads stand together, at the place of the last of them. They don't move forward again when that one ends or the speed is raised, since that could make someone else late. An offer moves nothing.
- A higher speed withdraws nothing. A lower one withdraws the passenger's download with the most left to write, the newest of equals, until the rest are in time. Their own outstanding bytes count for that, at the new speed, and other passengers' don't.
- A slow phone is sent no more than its speed, apart from the first 250 ms, and the rest of the link goes to those after it.
- Earlier wishes in a list get the first pick of the link's time. An offer is the largest smaller edition that fits.
- A later wish for a title that has only been offered is answered as if that offer hadn't been made. A promise or a new offer replaces it and frees its room, and a refusal leaves it standing.
- The offers that stand at the end of a reply fit together, but they reserve nothing, so accepting one is a new request. An offer may keep out a later wish for another title.
- Passengers' requests are carried out in at most about half of the server's time, so a flood of them delays answers and not downloads. Those about media have a line of their own. One `ACK` for each piece skips both lines. A passenger with 256 requests, or 16 kB of them, yet to be carried out holds up their own later `ACK`s.
- Half of the time for answers is reserved for connections that ask now and then, shortest answer first. The rest goes to everyone in turn, 4 kB at a time. A connection asks now and then until its answers have spent a second longer waiting than not, and counts so again after a quiet second or two.
- A request is carried out even while earlier answers wait, so a promise's time runs while its `PROMISED` waits. Its pieces and its withdrawal wait with it. News of a flight that overtakes a `REBOOK`'s reply is repeated after it. A withdrawal that a `REBOOK` or `SPEED` causes is news, so it can overtake that reply.
- A connection is written no more answers while 8 kB of them are undelivered.
- When staff make a passenger leave earlier, a download of theirs goes first if their speed couldn't send the rest in time, counting the pieces that their device has yet to take.
- A slow phone that has to leave earlier, and can't take all that's outstanding and the rest of its downloads by then, first keeps as many as it can take. Of equally many, it keeps those that have had their last turn, and then the smallest and oldest.
- A slow phone's pieces are at most 250 ms at its speed.
- The fewest withdrawals come first, whoever's flight moved, and then the fewest bytes left to send. While no slow phone has a promise, the one with the most left goes, from among the late one and those ahead of it, and the newest of equals. A withdrawn promise doesn't come back by itself if the flight is then delayed.
- README.md gives the rules for who keeps a place. The place is the earliest time to leave that the passenger has had since they last stood by their own.
- A further wish goes just after the passenger's last promise at a kept place, even if others have that same time. If none is left, it goes after those others.
- A kept place outlasts a `RESUME`, a `CANCEL` or a withdrawal. Someone with no download when they're delayed has none to keep.
- When staff move a flight earlier, kept places are given up if that saves a promise.
- A rebooking has only the time that a wish could have. So one to an earlier flight keeps room for stalled phones, and leaves others their kept places, though staff moving that flight would do neither.
- Of a rebooked passenger's downloads with equally much left to write, the newest goes first.
- A passenger who rebooks to a later flight, and stands by its time to leave, goes ahead of others who have just that time. One who moves forward goes after them.
- A gate change keeps no room for stalled phones, since the fewest withdrawals come first. What's been written to them can still cost a moved promise the time that README.md gives.
- The link is handed its bytes up to 250 ms early, and those aren't taken back. Once a download's last piece has been written to its connection, no change of gate, rebooking or time to leave withdraws it.
- A passenger with a second outstanding, at their own speed, is passed over until they acknowledge more. Bytes are outstanding from their turn until they're acknowledged. The written pieces of a download that has ended stay so until the system has delivered them, or the connection ends.
- A wish only fits if it, and each promise that it would go before, could also wait for all that's outstanding.
- A passenger lags once they've over 750 ms outstanding at their own speed, less the time since their last turn. A slow phone doesn't lag while it draws over 90% of its speed.
- A passenger who has lagged is crowded for as long as the link is full and nobody draws clearly faster. Full is over 90% of the stated speed, going by ACKs, and clearly faster is by about a third of that speed. Nobody after a crowded passenger gets a turn, even once that passenger has had their last, as far as every promise can wait.
- A passenger who lags is at fault, unless they're crowded and no more than 250 ms of the link's time has gone unused since they began to fall behind. One who isn't at fault doesn't share the link with a later promise that can't wait, apart from their last 250 ms.
- A passenger has proved slow once 500 ms has gone unused, not counting their pauses of over 250 ms. Until they catch up, they only count as crowded after the link has been full for a second, and while everyone who isn't at fault has 750 ms to spare.
- A slow phone that has proved slow doesn't count as crowded again until it has caught up.
- A slow phone that's back at its speed with over 750 ms outstanding, after a pause or a crowd, gets no turns until that's down to 400 ms. Its share of the link isn't lent meanwhile, or while it draws its last pieces, as far as every promise can wait. It counts as crowded then if the link is full and others have over 100 ms of it to draw.
- Once the link has been full for two seconds, a crowded passenger gets no turns until they've caught up, provided that everyone who isn't at fault has 1.75 s to spare.
- A passenger who lags is sent no pieces while someone with an earlier place, who is crowded or has kept up in the last two seconds, couldn't wait for all that's outstanding. Nobody is held back for a passenger whose time is up.
- Once a passenger who is held back has drawn all that they were sent, the rest goes back in line at its old place, if every promise is then in time.
- If a passenger who isn't at fault still couldn't wait for it, those who are, and have no later place, lose downloads as `behind`, until there's time. The one who has gone longest without a turn goes first, and loses their largest.
- If the server itself is held up for longer than the link's backlog lasts, the promises that no longer fit are withdrawn as `behind`.
- The device remembers how much it has acknowledged, so resuming works after a restart. Promises and passes aren't saved.
- A `RESUME` of a download that's under way keeps its place if its unacknowledged bytes fit there, with the same room as a wish. Otherwise it gives up its promise first, even if the new request is then refused. Once a download has had its last turn, its place is ahead of those with the same time that were promised after it.
- A file's version is its size and the times that it was modified and last changed in any way. So a `chmod` or a new hard link also withdraws its downloads as `changed`, and they start again from nothing. Empty files, links (to a file or to a title's folder) and names that the protocol can't carry aren't offered.
- A wish list has at most 20 wishes, and a line at most 4,096 bytes. A passenger has at most 10 downloads at once, and one edition of each title.
- A device isn't limited, so one may take every place. Nobody checks a passenger's flight.
- At most 1,000 passengers are connected. A newcomer then replaces the earliest who has no download or should already have left, and otherwise gets `ERR full`.
- There are at most 10,000 gates and 100,000 flights, and a walk is at most a day. A flight is forgotten at the first `FLIGHT` command that comes more than a day after it boards.
- A passenger who reads nothing for a minute, while there's something to send, is disconnected, and has to `RESUME`. The minute counts from when their connection is full, of pieces or of answers.
- A media disk that hangs holds up every request about media, and the whole server if a piece is being read from it.
- A change to the timetable counts once it's saved, so passengers aren't told of it while the disk is full or hung. After `ERR down`, staff should send it again.
- Nothing is encrypted, so staff should connect over a network that passengers can't listen to.
