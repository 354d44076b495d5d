# Reviews

## 2027-01-09, at c0587ae
**No bug found.** Everything below was run on the built server.

### What I tried
- **A separate model, written from README.md and NOTES.md.** It agreed on 7,500 trials of random terms with priorities and class waits, 200 rankings, 2,000 priced trials at or a cent from a tie, and 792 bills. Equal bids that are sealed in the same millisecond go by name.
- **Odd input:** 32 spellings of a price, dates from year 1 to 9999, closing times between milliseconds, repeated JSON keys, and odd names for tracks, classes and accounts.
- **Callers:** a stranger, an unapproved account, a repeat with and without an idempotency key, password guessing, and six bidders racing the closing, a cancellation and each other. A trial took no longer on a tender with a sealed bid than on one without.
- **Restarts:** four kills during judging, being down at closing time, a second server on the same folder, and a data file cut short.
- **Size:** 31 timetables of 100,000 legs, built to queue. None took over 0.4 s to publish, try or bill. A tender was ranked while 60 connections sent large trials, and another had 370,000 classes.

### For the owner to decide
These could hurt a user, though they look deliberate. The worst is first. The timetables run between Ash and Birch, under the other terms of example/terms.json.

1. **A dearer bid can win with a closure that it never makes.** An outbound local runs at 480–505 and an inbound express at 481–491. The window is 420–540, in which AB1 needs all 120 minutes and AB2 needs 10. Ann bids 10,000 with AB1 420–540 and AB2 420–430, which delays the express, for 2,600. Bo bids 11,500 with the same plus AB2 491–511, which cancels the local instead, for 1,000. Bo wins, by 12,500 to 12,600. He then closes just what Ann would have, causes the same 2,600, and is billed 0. So the division pays 1,500 more for the same work. Had he overrun by one harmless minute, he'd owe 1,610. Should that 1,600 be billed even with no overrun?
2. **A contractor can't learn what it takes to win while it can still bid.** A trial's `rank` is `null` until the tender is ranked. That keeps bids sealed, and is the open question in NOTES.md.
3. **The division can't reject a winner.** A lone bid of 1,000,000,000,000 won after its contractor was revoked, and canceling then got 409.
4. **Trains don't look ahead, and that can cost a contractor too.** README.md's two timetables are refused, as it warns. But give that section a third track, and the locals at 20–30, 20–40, 40–60 and inbound 40–60 are accepted. Closing AB1 for 0–120 is then charged 41.00, though the other two tracks could carry all four on time.
5. **Whoever runs the server isn't sealed out.** A sealed plan's tracks can be read in the data file, and the log shows which account bid on which tender, and when.
6. **A data file that's cut short after a crash loses bids silently.** I killed the server after 50 acknowledged bids and cut the end off its file. It started with no warning, and showed the 43rd as the current one. After a clean stop, it refuses such a file. This is the store's way, and a kill alone lost nothing, but README.md doesn't mention backups.

Not tried: upgrading while a tender is `judging`, which NOTES.md says can rank its bids by a mix of two builds' rules.

### What's called proved
README.md didn't say that it's only tested that a trial runs the closures that were sent. In a scratch copy, a trial that ignored half of them left all 94 claims proved. Rankings and bills do have such a claim. I found no other gap that README.md leaves out.

## 2027-01-09, at de9fb23
**No bug found.** This review looked where the one above didn't, again on the built server. It didn't recheck what README.md calls proved, as its issue says. The six points above are still open.

### What I tried
- **Upgrades** from the builds at 5bfbcac, 52e1950 and 0cd1cda, each killed with open, ranked, billed and canceled tenders. The replies that I compared were unchanged, sessions lasted, and open tenders were ranked by the new rules.
- **Damaged bodies:** about 19,000 terms and 15,000 plans, with fields dropped, repeated or set to edge values. None got a 500. `POST /trial` always agreed with publishing, a priced trial had a place just when the bid was accepted, and a bill listed what the trial did. Terms read back as sent, except that an amount sent as `"0"` is taken as a number.
- **Storage:** a data file that can't grow, a linked folder, a dangling link, and a file or folder replaced or deleted while in use. When the file couldn't grow, a bid got 507, and the last one accepted was ranked. Replacing or deleting the data brought 503s, though after a swap of the whole folder, one more bid got 200 and wasn't in the new folder.
- **Load:** 200 bids on the largest tender were judged in 22 s. Bids on another tender took under 0.1 s meanwhile, and it closed on time. A stranger sending large trials on 700 connections didn't hold up a contractor's bids or trials.
- **Callers:** a bid whose body arrives after closing, one idempotency key from two bidders, a repeat after withdrawing, 36 more account names, and paging through 503 tenders published across five kills. README.md's example gives the amounts that it says.

### For the owner to decide
These could hurt a user, though no rule is broken. The worst is first. The terms are example/terms.json unless I say otherwise.

1. **Two tenders on one line can together block it, and neither ranking shows that.** One needs AB1 and the other AB2. Ann and Bo win one each, both with 420–540, and each is ranked on 143.50. Together they cancel both trains, for 6,000. If the division reports "all the closures that really happened" on Ann's tender, she's billed 7,056.50 for Bo's closure, though she kept to her plan. If it reports only hers, her bill is 0 and shows nothing of the cancellations. Should overlapping windows be refused, or warned of? README.md could at least say to report only the winner's closures.
2. **A password can't be changed, so a leaked division account can't be shut out.** After a restart with a new `DIVISION_PASSWORD`, the new one got 401 and the old one still worked. A new `DIVISION_NAME` adds a second division, but the first still logged in and canceled tenders, even after `DELETE /contractors/division` gave 204. A contractor can't change or recover its password either.
3. **Approval goes to whoever took the name first.** A stranger joined as "Smith & Sons", and the firm then got 409. The division approved that name, and the stranger bid 1.00 and won, though it was revoked before closing. Nor can the name be freed. README.md could tell the division to ask a firm for its account's name before approving it.
4. **A window may run past the end of the timetable, where closures are free.** With the window widened to two days, AB1 for 1,860–1,980 (07:00–09:00 on the second) was ranked on no disruption, against 143.50 for those hours on the first. README.md says to list each day's runs, but nothing warns a division that forgets.
5. **An upgrade during `judging` can pick the wrong winner,** as NOTES.md warns and README.md doesn't. Thirty bids had the same plan, at prices from 10,000 up. I stopped the build at 52e1950 cleanly during judging, and started this one. The bid of 10,700 won on a disruption of 512.50, and the bid of 10,000 came 24th on 5,512.50. That ranking is final. It takes an upgrade that changes how trains run.
6. **No tender can be removed, and full memory stops a closing.** With `STET_MEMORY=400M`, about 48 of the largest tenders filled it. One with 40 bids then stayed unranked for as long as I waited, while `/healthz` said ok and the log gave the reason. A restart with more memory ranked all 40.
