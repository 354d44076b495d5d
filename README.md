# Bidding for Track Closures

An HTTP service that ranks sealed track repair bids by price plus the disruption that each contractor's closures would cause to the timetable.

A maintenance division publishes a tender, and approved contractors seal a price and a plan of closures. At closing, the service runs the trains through each plan and ranks the totals. The lowest wins, and is later billed for any overruns.

## Run it

    stet build
    DIVISION_NAME=division DIVISION_PASSWORD='a long password' tmp/main

Those two settings create the division's account, if no account has had that name. `HOST`, `PORT` and `DATA` default to 127.0.0.1, 8080 and data/. In another shell:

    api=127.0.0.1:8080
    field() { sed "s/.*\"$1\":\"\([^\"]*\)\".*/\1/"; }
    sign() { curl -s $api/$1 --json "{\"name\":\"$2\",\"password\":\"a long password\"}" | field token; }
    as() { curl -s -w '\n' -H "Authorization: Bearer $1" -X $2 $api$3 ${4:+--json "$4"}; }

    division=$(sign login division); ann=$(sign join ann); bo=$(sign join bo)
    as $division PUT /contractors/ann
    as $division PUT /contractors/bo

    soon=$(date -u -d '+10 seconds' +%FT%TZ)
    id=$(as $division POST /tenders \
      "{\"title\":\"New rails\",\"closes_at\":\"$soon\",\"terms\":$(cat example/terms.json)}" | field id)
    as $ann PUT /tenders/$id/bid '{"price":9900,"closures":[{"track":"AB1","from":420,"until":540}]}'
    as $bo PUT /tenders/$id/bid '{"price":10000,"closures":[{"track":"AB1","from":0,"until":120}]}'

    sleep 12
    as $ann GET /tenders/$id/ranking
    as $ann POST /tenders/$id/trial '{"price":9856.49,"closures":[{"track":"AB1","from":420,"until":540}]}'
    as $division PUT /tenders/$id/actual '{"closures":[{"track":"AB1","from":0,"until":495}]}'

Ann is cheaper, but holds a train for 7 minutes, which costs 143.50, so Bo wins. Her trial shows that she'd have won at 9,856.49. Bo then overruns into the same train, and is billed 3893.50.

You can upgrade at any time. Each start judges the bids of a tender that's `judging` again from the first, so that one build charges them all. Rankings already made never change.

## Before a division publishes
- **Try the terms first.** They can't be corrected, and a poor choice of priorities starves the lower classes. `POST /trial` shows what any closures would do under them.
- **List each day's runs.** A window that goes past the timetable's last day is refused, but other missing runs aren't noticed. Closures are free wherever the timetable has no trains, as on a day that was left out.
- **Keep the windows on one line apart.** The service can't tell that two tenders share a line, so each is judged and billed alone. Two winners can together block the line, and no ranking or bill will show it.
- **Priorities can change which tracks trains take, and so can get a timetable refused.** On two tracks, an outbound local at 100–130 runs on time beside an outbound express at 105–115 and an inbound one at 118–128. If the expresses go first, they take a track each and hold it up.
- **A rare workable timetable is refused.** A timetable doesn't name each train's track, and trains choose without looking ahead. On two tracks with a headway of 2, that happens to outbound trains at 20–30, 20–40 and 40–60, with an inbound one at 40–60.
- **You can't reject a winner,** even if you've revoked that contractor or the only bid is absurdly high. Nor can you cancel a tender after closing.
- **Sealed bids need a neutral host.** They're sealed against callers only. Whoever runs the server can read them in the data folder, and the log shows which account bid and when.

## If a password leaks
- **Change it** with `POST /password`. That ends all of the account's sessions, and keeps its role, approval and bids. A contractor should then check its open bids.
- **If the division can't,** because the thief changed it first, restart with a `DIVISION_NAME` that no account has had, and a new `DIVISION_PASSWORD`. That shuts out every earlier division account for good: its tokens get 401, and its login gets 403 `shut_out`. The new account takes over all tenders and bills, and contractors are untouched.
- **A new `DIVISION_PASSWORD` alone does nothing.** Nor does a name that any account has had, even a contractor's, or a new name with a password that joining would refuse. The server still starts, so check that the new login can read `GET /contractors`.
- **Look over what the thief could have changed:** the approvals, the tenders that were published or canceled, and the reports.

A contractor that's locked out can't get its account back. The division can revoke it and approve a new one, but its sealed bids stand.

## Routes
All but the first two rows need `Authorization: Bearer TOKEN`. A refusal has an `error` code, a `message`, and often the `field` at fault.

| Route | Who | What it does |
|-|-|-|
| `POST /join`, `POST /login` | anyone | Takes `name` and `password`, and returns a `token` |
| `GET /healthz` | anyone | Says that the server is up |
| `POST /logout` | signed in | Ends the session |
| `POST /password` | signed in | Takes `old_password` and `new_password`, ends all the account's sessions, and returns a new `token`. A wrong old password gets 403, and the new one is checked as on joining |
| `GET /contractors`; `PUT`, `DELETE /contractors/:name` | division | Lists, approves and revokes those who may bid. A division's account gets 409 `is_division` |
| `POST /trial` | division | Takes `terms` and `closures`, and replies as a trial would on a tender with those terms. Saves nothing |
| `POST /tenders` | division | Publishes a `title`, `closes_at` and `terms` |
| `POST /tenders/:id/cancel` | division | Calls a tender off before closing |
| `GET /tenders` | signed in | Lists the newest first. Takes `limit`, and the last page's `next` as `from` |
| `GET /tenders/:id`, `/tenders/:id/terms` | signed in | Shows its `stage` (bidding, judging, ranked or canceled), or its terms |
| `POST /tenders/:id/trial` | signed in | Runs the trains through any `closures`, and lists each one's passage. With a `price`, adds its `total` and `rank`. Saves nothing |
| `PUT`, `GET`, `DELETE /tenders/:id/bid` | contractor | Seals or replaces its `price` and `closures`, reads them, or withdraws |
| `GET /tenders/:id/ranking` | signed in | Shows the winner and every total, once ranked |
| `GET /tenders/:id/ranking/:rank` | signed in | Shows that bid's plan, delays and cancellations |
| `PUT /tenders/:id/actual` | division | Reports all the `closures` that this tender's winner really made, and no others, and replaces the bill |
| `GET /tenders/:id/bill` | division, winner | Shows the overruns, the disruption and what they cost |

## Terms
[example/terms.json](example/terms.json) has every required field. Times are whole minutes from `starts_at`, for up to 366 days, and money has two decimal places.

- `line`: up to 200 sections in order, each with 1 to 8 named tracks.
- `timetable`: up to 10,000 train runs and 100,000 legs. A train has a leg for each section that it crosses. Nothing repeats, so list each day's runs.
- `headway`: the least gap between two trains on a track. `longest_wait`: how long a train may wait before it's canceled.
- `charges`: for each class of train, the cost of a minute's delay and of a cancellation. `overrun_fee`: the cost of each minute that a track is closed outside the plan.
- A class in `charges` may also have a `priority` from 0 to 9, which is 0 if it's left out, and its own `longest_wait` from 0 to 1,440, which replaces the tender's. The terms show each just where it was given.
- `work`: how many `minutes` each track has to be closed, counting only closures of at least `shortest_closure`.
- `window`: when a plan may close tracks. A plan has up to 1,000 closures.

Counting days of 1,440 minutes from `starts_at`, a window may run only to the end of the day on which the last train leaves its first station. Otherwise the terms get 422 with the field `terms.window.until`, unless they have another flaw or no trains. Tenders that were published before this rule carry on unchanged.

A plan may close only tracks that have a job. Otherwise it gets 422 with the code `no_work`, and `field` names the first such closure's track. It may close a track with a job for longer than the job needs. That can change the order of trains and lower the plan's disruption, but a winner that then leaves those minutes open pays the difference.

A report or a trial has up to 2,000 closures, of any track of the line. They may lie up to 366 days outside the terms' times, so a track that was closed half an hour before `starts_at` is `"from": -30`.

`POST /trial` checks its terms as publishing does, and then its closures. It has no closing time, so `starts_at` may be in the past. A tender's body may be up to 16 MiB and a trial's 1 MiB, so this one's may be 17.

## How trains run
A train is given its whole journey, or is canceled, before any train of a lower `priority` is given anything, even if the lower one was ready first. Lower trains also keep clear of the legs that a higher one ran before it was canceled.

Trains of equal priority, whatever their classes, are served in the order that they're ready to leave a station, and then in the timetable's order. Each takes the first minute at which it fits on any track of the section. It may go ahead of trains already given that track, or between two of them, but never moves one. It fits if it's clear of every closure, and if of it and each other train on the track, the later keeps the headway: it enters and leaves at least a headway after one going its way, or enters a headway after an opposing one has left. A trial lists each track's passages in the order that they enter.

A train never makes up time, and is charged for its lateness at its last station. If its waits would add up to more than its class's `longest_wait`, or else the tender's, it's canceled where it stands, and is charged the cancellation alone. Being held for a higher train counts like any other wait.

## Trying a price
Anyone who is signed in may give `POST /tenders/:id/trial` a `price` beside its `closures`. It takes the same values as a bid's, and anything else, even `null`, gets 400. `POST /trial` has no tender, and refuses a price. With a price, the reply has two more fields:

- `total` is the price plus the disruption's charge.
- `rank` is the place that such a bid would take among the tender's bids, where 1 wins. The lowest total is first, and then the least disruption. If both are equal, the trial goes behind the bid. The caller's own bid counts like any other, so everyone gets the same reply.

`rank` is `null` when there's no place to give, and the trial still gets 200 and its `total`. That happens in two cases:

- **The tender isn't ranked,** because it's open, being judged or canceled. A place would give away the sealed bids, so before closing a contractor can only compare its own totals.
- **The closures wouldn't pass as a plan,** because they omit work, close a track with no job, leave the window or number more than 1,000.

## Bills
Each tender is billed alone, so its report lists only its own winner's closures. The winner is billed for any other that's listed, even one made for another tender.

A bill's `disruption` is what the reported closures cause, just as a trial of them shows. Each minute that a track is closed outside the plan is an overrun, and adds to the `fee`. Whenever the reported minutes differ from the plan, by an overrun or by minutes left open, the winner also pays `extra_disruption`, which is what `disruption` exceeds `planned_disruption` by. So it doesn't pay again for what it was ranked on, and a saving never reduces the fee. A winner that closes just the minutes it planned pays nothing, however the report splits them into closures.

**Finishing early can occasionally cost,** since reopening a track can let a cheap train out ahead of a dear one. A trial shows this beforehand: try the closures that you now mean to make, and compare the charge with the one that you were ranked on.

## What's proved, checked and tested
The proofs trust the store and sign-in, and say what's true of work that finishes. It's only tested that no request breaks off with an internal error, that every tender does get ranked, and that replies are written correctly as JSON.

**Running the trains.** It's proved that:
- Opposing trains are never on one track at once, trains keep the published headway, and none is on a closed track.
- A train that arrives has crossed each section of its route, on one of that section's tracks, and its delay is how late it reached its last station. A canceled one has run as far as the station that's named. Nothing else is on the tracks.
- No train is early, makes up time, waits longer than its class may or is on two tracks at once. No delay costs more than canceling that train.
- No train waits for one of lower priority. It waits only while closures, or trains of its own priority or higher, block every track of the section. It's canceled only if that lasts longer than it may wait.
- A disruption has one line for each late or canceled train, with its name, its minutes or station, and the charge at its class's rates. Its charge is the sum of those lines.

It's also proved that when a train's turn comes, it gets the first minute at which it fits, and moves no other train. But it's only tested that trains of equal priority take their turns in the right order, and which track a train takes when several are free. Both affect the charge. It's also only tested that taking the lower trains out of the timetable leaves the rest running just the same.

**Checking input.** It's proved that:
- A plan passes its check exactly when it gives each job its minutes, closes only tracks that have a job, keeps to the window, and books no minute of a track twice.
- Terms are published or tried only if their line, charges, timetable and work fit together, and, if they have trains, their window ends by the end of the day on which the last one leaves. It's only tested that all good terms are accepted, and that a timetable with conflicts of its own is refused.

**Trying a price.** It's proved, of a trial that isn't refused, that:
- Its `total` is its price plus the delays and cancellations that it lists. With no price, it has neither `total` nor `rank`.
- With a price, it has a place just when its tender is ranked and its closures would pass as a plan.
- That place is behind each ranked bid with a lower total, or with the same total and no more disruption, and ahead of all the others.

These take the trial's delays and cancellations as given. For any trial, priced or not, it's only tested that it shows what the closures you sent do to that timetable, and so that a bid would be charged the same. It's also only tested which prices are accepted, and that a price changes no refusal of the closures. The compiler checks that a trial saves nothing.

**What's saved.** It's proved, for every route and the closing job, that:
- Each tender has terms, and closes no later than their window opens. Its terms and closing time never change.
- A bid can be changed only by its contractor, and only before closing. It passes the check of a plan when it's sealed, and has the time of its last change.
- A bid is judged only after closing, by running its own tender's timetable through its own plan, and never again once it's ranked.
- Starting a tender's judging over leaves none of its earlier charges, and the job finds every tender that's `judging`. It's only tested that it starts them over before it ranks any, and so that one ranking charges equal plans the same across an upgrade.
- A ranking has every bid once, at its sealed price and judged disruption. The lowest total is first. Ties go to less disruption, then to the earlier bid, then by name. A ranking never changes.
- Only the winner is billed, and its bill lists what the reported closures do to the trains.
- A bill is zero if the reported minutes are just the planned ones. Otherwise it charges the fee once for each reported minute outside the plan, plus all the disruption beyond what the winner was ranked on.

It's checked at every change, rather than proved, that only the division approves, publishes, cancels or bills. It's only tested that a good request is accepted, that what's saved is what was sent, and that replies show what's saved.

**Secrets.** It's proved that:
- Before closing, a bid can be read only by its contractor. Only the winner and the division can read a bill.
- Nobody else can tell from any read or trial that the bid or bill exists. This covers the routes that src/privacy.stet lists, which today is all that only read saved data. It trusts each route to send just the reply that was proved.

It's only tested that requests that save something give nothing away, and how long a reply takes isn't covered. Nothing is secret from whoever can read the server's data folder.

Also only tested: that a replaced password, a shut-out account and their sessions never work again, crashes and disk faults during bidding and closing, bids that race the closing, the largest tender, and that `POST /trial` is the division's alone and answers as a published tender would.
