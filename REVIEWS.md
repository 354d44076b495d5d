# Reviews

## 2027-01-09, at c0587ae
**No bug found.** Everything below was run on the built server.

### What I tried
- **A separate model, written from README.md and NOTES.md.** It agreed on 7,500 trials of random terms with priorities and class waits, 200 rankings, 2,000 priced trials at or a cent from a tie, and 792 bills. Equal bids that are sealed in the same millisecond go by name.
- **Odd input:** 32 spellings of a price, dates from year 1 to 9999, closing times between milliseconds, repeated JSON keys, and odd names for tracks, classes and accounts.
- **Callers:** a stranger, an unapproved account, a repeat with and without an idempotency key, password guessing, and six bidders racing the closing, a cancellation and each other. A trial took no longer on a tender with a sealed bid than on one without.
- **Restarts:** four kills during judging, being down at closing time, a second server on the same folder, and a data file cut short.
- **Size:** 31 timetables of 100,000 legs, built to queue. None took over 0.4 s to publish, try or bill. A tender was ranked while 60 connections sent large trials, and another had 370,000 classes.

### For the owner to decide
These could hurt a user, though they look deliberate. The worst is first. The timetables run between Ash and Birch, under the other terms of example/terms.json.

1. **A dearer bid can win with a closure that it never makes.** An outbound local runs at 480–505 and an inbound express at 481–491. The window is 420–540, in which AB1 needs all 120 minutes and AB2 needs 10. Ann bids 10,000 with AB1 420–540 and AB2 420–430, which delays the express, for 2,600. Bo bids 11,500 with the same plus AB2 491–511, which cancels the local instead, for 1,000. Bo wins, by 12,500 to 12,600. He then closes just what Ann would have, causes the same 2,600, and is billed 0. So the division pays 1,500 more for the same work. Had he overrun by one harmless minute, he'd owe 1,610. Should that 1,600 be billed even with no overrun?
2. **A contractor can't learn what it takes to win while it can still bid.** A trial's `rank` is `null` until the tender is ranked. That keeps bids sealed, and is the open question in NOTES.md.
3. **The division can't reject a winner.** A lone bid of 1,000,000,000,000 won after its contractor was revoked, and canceling then got 409.
4. **Trains don't look ahead, and that can cost a contractor too.** README.md's two timetables are refused, as it warns. But give that section a third track, and the locals at 20–30, 20–40, 40–60 and inbound 40–60 are accepted. Closing AB1 for 0–120 is then charged 41.00, though the other two tracks could carry all four on time.
5. **Whoever runs the server isn't sealed out.** A sealed plan's tracks can be read in the data file, and the log shows which account bid on which tender, and when.
6. **A data file that's cut short after a crash loses bids silently.** I killed the server after 50 acknowledged bids and cut the end off its file. It started with no warning, and showed the 43rd as the current one. After a clean stop, it refuses such a file. This is the store's way, and a kill alone lost nothing, but README.md doesn't mention backups.

Not tried: upgrading while a tender is `judging`, which NOTES.md says can rank its bids by a mix of two builds' rules.

### What's called proved
README.md didn't say that it's only tested that a trial runs the closures that were sent. In a scratch copy, a trial that ignored half of them left all 94 claims proved. Rankings and bills do have such a claim. I found no other gap that README.md leaves out.
