# Bidding for Track Closures

The cheapest track repair can be the costliest for passengers. This HTTP service lets a railway's maintenance division choose a contractor by price plus the disruption that the contractor's closures would cause to the timetable.

## How a tender works
1. **The division publishes a tender,** which has a closing time and *terms*. The terms describe the line, its timetable and what each delay or cancellation costs. They list the *jobs*, each of which needs one track closed for some minutes, and the *window* of time in which tracks may be closed.
2. **Contractors bid,** once the division has approved them. A bid is a price and a *plan*. The plan is a list of *closures*, each of which shuts one track from one minute until another. Nobody else can see a bid before closing.
3. **Anyone with an account can run a *trial*,** which shows what some closures would do to the trains, and saves nothing.
4. **At closing, the service ranks the bids.** It runs the trains through each plan. They queue for the tracks that are open, and are canceled if they'd wait too long. The charge for those delays and cancellations is the plan's *disruption*, and the lowest price plus disruption wins.
5. **The division *reports* what the winner really closed,** and the winner gets a *bill*. It pays for each *overrun*, which is time that a track was closed outside its plan, and for any disruption beyond what it was ranked on.

## Run a tender
Build the server and start it:

    stet build
    DIVISION_NAME=division DIVISION_PASSWORD='a long password' tmp/main

Those two settings create the division's account, if no account has had that name. The server listens on 127.0.0.1:8080 and keeps its data in data/, unless you set `HOST`, `PORT` or `DATA`.

Then paste this into another shell in the same folder. It needs bash, GNU date and curl 7.82 or later. Its terms are [example/terms.json](example/terms.json), in which two trains run between Ash and Cedar at about 08:00, and track AB1 needs two hours of work. Times are minutes from midnight, so 420 is 07:00.

    api=127.0.0.1:8080
    field() { sed "s/.*\"$1\":\"\([^\"]*\)\".*/\1/"; }
    sign() { curl -s $api/$1 --json "{\"name\":\"$2\",\"password\":\"a long password\"}" | field token; }
    as() { curl -s -w '\n' -H "Authorization: Bearer $1" -X $2 $api$3 ${4:+--json "$4"}; }

    # Ann and Bo join, and the division approves them.
    division=$(sign login division); ann=$(sign join ann); bo=$(sign join bo)
    as $division PUT /contractors/ann
    as $division PUT /contractors/bo

    # The division publishes a tender that closes in ten seconds.
    soon=$(date -u -d '+10 seconds' +%FT%TZ)
    id=$(as $division POST /tenders \
      "{\"title\":\"New rails\",\"closes_at\":\"$soon\",\"terms\":$(cat example/terms.json)}" | field id)

    # Ann bids for the morning peak, and Bo for the night.
    as $ann PUT /tenders/$id/bid '{"price":9900,"closures":[{"track":"AB1","from":420,"until":540}]}'
    as $bo PUT /tenders/$id/bid '{"price":10000,"closures":[{"track":"AB1","from":0,"until":120}]}'

    # After closing, Ann reads the ranking and tries a lower price.
    sleep 12
    as $ann GET /tenders/$id/ranking
    as $ann POST /tenders/$id/trial '{"price":9856.49,"closures":[{"track":"AB1","from":420,"until":540}]}'

    # The division reports that Bo ran late, and Bo reads his bill.
    as $division PUT /tenders/$id/actual '{"closures":[{"track":"AB1","from":0,"until":495}]}'
    as $bo GET /tenders/$id/bill

Ann's price is lower, but her plan holds a train for 7 minutes, which costs 143.50. So Bo wins, by 10,000.00 to 10,043.50. Her trial shows that she'd have won at 9,856.49. Bo then overruns by 375 minutes and holds the same train, so he's billed 3,750.00 plus 143.50, which is 3,893.50.

Read [Limits](#limits) before you publish a real tender.

## Routes
Every route but those in the first two rows needs the header `Authorization: Bearer TOKEN`. A refusal has an `error` code and a `message`, and often names the `field` that's at fault.

| Route | Who | What it does |
|-|-|-|
| `POST /join`, `POST /login` | anyone | Takes `name` and `password`, and returns a `token` |
| `GET /healthz` | anyone | Says that the server is up |
| `POST /logout` | signed in | Ends the session |
| `POST /password` | signed in | Takes `old_password` and `new_password`, ends all the account's sessions, and returns a new `token`. A wrong old password gets 403, and the new one is checked as on joining |
| `GET /contractors`; `PUT`, `DELETE /contractors/:name` | division | Lists, approves and revokes those who may bid. A division's account gets 409 `is_division` |
| `POST /trial` | division | Takes `terms` and `closures`, and replies as a trial would on a tender with those terms. Saves nothing |
| `POST /tenders` | division | Publishes a `title` of 1 to 200 characters, `closes_at` and `terms` |
| `POST /tenders/:id/cancel` | division | Calls a tender off before closing |
| `GET /tenders` | signed in | Lists the newest first. Takes a `limit` from 1 to 200, and the last page's `next` as `from` |
| `GET /tenders/:id`, `/tenders/:id/terms` | signed in | Shows its `stage` (bidding, judging, ranked or canceled), or its terms |
| `POST /tenders/:id/trial` | signed in | Runs the trains through any `closures`, and lists each one's passage. With a `price`, adds its `total` and `rank`. Saves nothing |
| `PUT`, `GET`, `DELETE /tenders/:id/bid` | contractor | Seals or replaces its `price` and `closures`, reads them, or withdraws |
| `GET /tenders/:id/ranking` | signed in | Shows the winner and every total, once ranked |
| `GET /tenders/:id/ranking/:rank` | signed in | Shows that bid's price, plan, delays and cancellations, so that the ranking can be checked |
| `PUT /tenders/:id/actual` | division | Reports all the `closures` that this tender's winner really made, and no others, and replaces the bill |
| `GET /tenders/:id/bill` | division, winner | Shows the overruns, the disruption and what they cost |

The body of a bid, a report or a tender's trial may be up to 1 MiB. A tender's may be 16 MiB, and that of `POST /trial` may be 17.

## Terms
[example/terms.json](example/terms.json) has every required field. Times are whole minutes from `starts_at`, for up to 366 days, and money has two decimal places.

- The `line` lists up to 200 sections in order. Each joins two stations, and has 1 to 8 named tracks.
- The `timetable` lists up to 10,000 train runs. A run has a leg for each section that it crosses, and there may be 100,000 legs in all. Nothing repeats, so list each day's runs.
- The `headway` is the least gap between two trains on a track.
- The `longest_wait` is how long a train may wait before it's canceled.
- The `charges` give the cost of a minute's delay and of a cancellation for each class of train. A class may also have a `priority` from 0 to 9, which is 0 if it's left out, and its own `longest_wait` from 0 to 1,440, which replaces the tender's. The terms show each of those just where it was given.
- The `overrun_fee` is the cost of each minute that a track is closed outside the plan.
- The `work` lists the jobs. Each says how many `minutes` its track has to be closed, counting only closures of at least its `shortest_closure`.
- The `window` says when a plan may close tracks.

Terms get 422 for the first of these rules that they break:

1. The sections join up, and no station or track is named twice.
2. Each class's cancellation costs at least as much as its longest wait. Otherwise blocking the line could beat keeping trains moving.
3. The timetable has no more legs than it may. Each train has its own name, a class with charges, and legs that follow each other along its route.
4. There are 1 to 1,000 jobs. Each is on a different track of the line, and fits in the window.
5. With no track closed, every train runs on time under the terms' own priorities. So no contractor pays for the timetable's conflicts.
6. If there are any trains, the window ends by the end of the day on which the last one leaves its first station, counting days of 1,440 minutes from `starts_at`. This refusal's field is `terms.window.until`. A tender that an earlier build published with a longer window still runs.

Then `closes_at` has to be in the future, and no later than the window opens.

## Plans and ranking
A plan has up to 1,000 closures. They have to lie in the window, and give each job its minutes. A plan may close only tracks that have a job. Otherwise it gets 422 with the code `no_work`, and `field` names the first such closure's track.

A plan may close a track for longer than its job needs. That can change the order of trains and lower the plan's disruption, but a winner that then leaves those minutes open pays the difference.

The lowest total wins. Equal totals go to the plan that disrupts less, then to the bid that was sealed first, and then by name. A ranking never changes.

## How trains run
A train is given its whole journey, or is canceled, before any train of a lower `priority` is given anything, even if the lower one was ready first. Lower trains also keep clear of the legs that a higher one ran before it was canceled.

Trains of equal priority, whatever their classes, are served in the order that they're ready to leave a station, and then in the timetable's order. Each takes the first minute at which it fits on any track of the section. It may go ahead of trains already given that track, or between two of them, but never moves one.

A train fits if it's clear of every closure, and a headway apart from every other train on the track. Of two that go the same way, the later enters and leaves at least a headway after the earlier. Of two opposing trains, the later enters at least a headway after the earlier has left.

A train never makes up time, and is charged for its lateness at its last station. If its waits would add up to more than its class's `longest_wait`, or else the tender's, it's canceled where it stands, and is charged the cancellation alone. Being held for a higher train counts like any other wait.

## Trials
A trial shows the disruption that its closures would cause, and lists each track's trains in the order that they enter. It may have up to 2,000 closures, of any track of the line. They may lie up to 366 days outside the terms' times, so a track that's closed half an hour before `starts_at` has `"from": -30`.

The division can try terms before it publishes them, with `POST /trial`. That checks the terms as publishing does, and then the closures. It has no closing time, so `starts_at` may be in the past. It refuses a price.

A trial of a published tender may have a `price` beside its `closures`. It takes the same values as a bid's, and anything else, even `null`, gets 400. With a price, the reply has two more fields:

- `total` is the price plus the disruption's charge.
- `rank` is the place that such a bid would take among the tender's bids, where 1 wins. If it ties with a bid on both total and disruption, it goes behind that bid. The caller's own bid counts like any other, so everyone gets the same reply.

`rank` is `null` when there's no place to give, and the trial still gets 200 and its `total`. That happens in two cases:

- **The tender isn't ranked,** because it's open, being judged or canceled. A place would give away the sealed bids, so before closing a contractor can only compare its own totals.
- **The closures wouldn't pass as a plan,** because they omit work, close a track with no job, leave the window or number more than 1,000.

## Bills
A report's closures have the same limits as a trial's. Each tender is billed alone, so its report should list only its own winner's closures. The winner is billed for any other that's listed, even one made for another tender.

A bill's `disruption` is what the reported closures cause, just as a trial of them shows. Each minute that a track is closed outside the plan is an overrun, and adds to the `fee`. That includes an early start, or closing another track.

Whenever the reported minutes differ from the plan, by an overrun or by minutes left open, the winner also pays `extra_disruption`, which is what `disruption` exceeds `planned_disruption` by. So it doesn't pay again for what it was ranked on, and a saving never reduces the fee. A winner that closes just the minutes it planned pays nothing, however the report splits them into closures.

## Limits
### For the division
- **Ask a firm for its account's name before you approve it.** Anyone can join under any name that's free, and approval goes to whoever took the name first.
- **Try the terms first.** They can't be corrected, and a poor choice of priorities starves the lower classes.
- **List each day's runs.** A window that goes past the timetable's last day is refused, but other missing runs aren't noticed. Closures are free wherever the timetable has no trains, as on a day that was left out.
- **Keep the windows on one line apart.** The service can't tell that two tenders share a line, so each is judged and billed alone. Two winners can together block the line, and no ranking or bill will show it.
- **Priorities can change which tracks trains take, and so can get a timetable refused.** On two tracks, an outbound local at 100–130 runs on time beside an outbound express at 105–115 and an inbound one at 118–128. If the expresses go first, they take a track each and hold it up.
- **A rare workable timetable is refused.** A timetable doesn't name each train's track, and trains choose without looking ahead. On two tracks with a headway of 2, that happens to outbound trains at 20–30, 20–40 and 40–60, with an inbound one at 40–60.
- **You can't reject a winner,** even if you've revoked that contractor or the only bid is absurdly high. Nor can you cancel a tender after closing.

### For contractors
- **You can be charged for a delay that other tracks would avoid,** since trains don't look ahead. The four trains above run on time on three tracks. Closing one of those delays a train, though the other two could carry all four. A trial shows the charge before you bid.
- **Finishing early can occasionally cost,** since reopening a track can let a cheap train out ahead of a dear one. Try the closures that you now mean to make, and compare the charge with the one that you were ranked on.
- **If you're locked out, you can't get your account back.** The division can revoke it and approve a new one, but its sealed bids stand.

### For whoever runs the server
- **Sealed bids need a neutral host.** They're sealed against callers only. You can read them in the data folder, and the log shows which account bid and when.
- **Back up the data.** If a file is cut short after a crash, the server starts with no warning and has lost its last bids. A crash alone loses none that were accepted.
- **No tender can be removed, so memory only fills up.** Full memory stalls a closing until you restart with more, as by raising `STET_MEMORY`. The log says why, but `/healthz` still says that all is well.
- **You can upgrade at any time.** Each start judges the bids of a tender that's `judging` again from the first, so that one build charges them all.

### If a password leaks
- **Change it** with `POST /password`. That ends all of the account's sessions, and keeps its role, approval and bids. A contractor should then check its open bids. Nothing stops an account from choosing an earlier password again, so don't go back to the one that leaked.
- **If the division can't,** because the thief changed it first, restart with a `DIVISION_NAME` that no account has had, and a new `DIVISION_PASSWORD`. That shuts out every earlier division account for good: its tokens get 401, and its login gets 403 `shut_out`. The new account takes over all tenders and bills, and contractors are untouched.
- **A new `DIVISION_PASSWORD` alone does nothing.** Nor does a name that any account has had, even a contractor's. A new name with a missing or weak password shuts out nobody, and can be tried again. The server still starts, so check that the new login can read `GET /contractors`.
- **Look over what the thief could have changed,** which is the approvals, the tenders that were published or canceled, and the reports.

## What's proved
The proofs trust the store and sign-in, and say what's true of work that finishes. [What's only tested](#whats-only-tested) lists what they leave out.

**Running the trains**
- Opposing trains are never on one track at once, trains keep the published headway, and none is on a closed track.
- A train that arrives has crossed each section of its route, on one of that section's tracks, and its delay is how late it reached its last station. A canceled one has run as far as the station that's named. Nothing else is on the tracks.
- No train is early, makes up time, waits longer than its class may or is on two tracks at once. No delay costs more than canceling that train.
- When a train's turn comes, it gets the first minute at which it fits, and moves no other train.
- No train waits for one of lower priority. It waits only while closures, or trains of its own priority or higher, block every track of the section. It's canceled only if that lasts longer than it may wait.
- A disruption has one line for each late or canceled train, with its name, its minutes or station, and the charge at its class's rates. Its charge is the sum of those lines.

**Checking input**
- A plan passes its check exactly when it gives each job its minutes, closes only tracks that have a job, keeps to the window, and books no minute of a track twice.
- Terms pass their check exactly when they keep the six rules under [Terms](#terms). No others are published, or tried by `POST /trial`.

**A trial that isn't refused**
- Its `total` is its price plus the delays and cancellations that it lists. With no price, it has neither `total` nor `rank`.
- With a price, it has a place just when its tender is ranked and its closures would pass as a plan.
- That place is behind each ranked bid with a lower total, or with the same total and no more disruption, and ahead of all the others.

**What's saved, by every route and by the closing job**
- Each tender has terms, and closes no later than their window opens. Its terms and closing time never change.
- A bid can be changed only by its contractor, and only before closing. It passes the check of a plan when it's sealed, and has the time of its last change.
- A bid is judged only after closing, by running its own tender's timetable through its own plan, and never again once it's ranked.
- Starting a tender's judging over leaves none of its earlier charges, and the job finds every tender that's `judging`.
- A ranking has every bid once, at its sealed price and judged disruption. The lowest total is first. Ties go to less disruption, then to the earlier bid, then by name. A ranking never changes.
- Only the winner is billed, and its bill lists what the reported closures do to the trains.
- A bill is zero if the reported minutes are just the planned ones. Otherwise it charges the fee once for each reported minute outside the plan, plus all the disruption beyond what the winner was ranked on.

**Secrets**
- Before closing, a bid can be read only by its contractor. Only the winner and the division can read a bill.
- Nobody else can tell from any read or trial that the bid or bill exists. This covers the routes that src/privacy.stet lists, which today is all that only read saved data.

Two more things are checked rather than proved. The compiler checks that a trial saves nothing, and the server checks at every change that only the division approves, publishes, cancels or bills.

## What's only tested
**Running the trains**
- Trains of equal priority take their turns in the right order, and each takes the right track when several are free. Both affect the charge, and whether a timetable counts as running on time.
- Taking the lower trains out of the timetable leaves the rest running just the same.

**Trials**
- A trial shows what the closures that you sent do to that timetable, and so a bid would be charged the same. The proofs take its delays and cancellations as given.
- A trial accepts the same prices as a bid, and a price changes no refusal of the closures.
- `POST /trial` is the division's alone, and answers as a published tender would.

**Requests and replies**
- A good request is accepted, a bad one is refused for the right flaw, and none breaks off with an internal error.
- What's saved is what was sent, and replies show what's saved and are written correctly as JSON.
- The largest tender and the largest bodies work.

**Closing**
- Every tender does get ranked, despite crashes and disk faults during bidding and closing, and bids that race the closing.
- The job starts each tender's judging over before it ranks any, and so one ranking charges equal plans the same across an upgrade.

**Secrets and accounts**
- Requests that save something give nothing away, and each read sends just the reply that was proved.
- A replaced password stops working, and a shut-out account or an ended session never works again.

Nothing proves or tests that a reply's timing gives no secret away.
