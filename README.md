# Bidding for Track Closures

An HTTP service that ranks sealed track repair bids by price plus the disruption that each contractor's closures would cause to the timetable.

A maintenance division publishes a tender, and approved contractors seal a price and a plan of closures. At closing, the service runs the trains through each plan and ranks the totals. The lowest wins, and is later billed for any overruns.

## Run it

    stet build
    DIVISION_NAME=division DIVISION_PASSWORD='a long password' tmp/main

Those two settings create the division's account. `HOST`, `PORT` and `DATA` default to 127.0.0.1, 8080 and data/. In another shell:

    api=127.0.0.1:8080
    field() { sed "s/.*\"$1\":\"\([^\"]*\)\".*/\1/"; }
    sign() { curl -s $api/$1 --json "{\"name\":\"$2\",\"password\":\"a long password\"}" | field token; }
    as() { curl -s -w '\n' -H "Authorization: Bearer $1" -X $2 $api$3 ${4:+--json "$4"}; }

    division=$(sign login division); ann=$(sign join ann); bo=$(sign join bo)
    as $division PUT /contractors/ann
    as $division PUT /contractors/bo

    soon=$(date -u -d '+10 seconds' +%FT%TZ)
    id=$(as $division POST /tenders \
      "{\"title\":\"New rails\",\"closes_at\":\"$soon\",\"terms\":$(cat example/terms.json)}" | field id)
    as $ann PUT /tenders/$id/bid '{"price":9900,"closures":[{"track":"AB1","from":420,"until":540}]}'
    as $bo PUT /tenders/$id/bid '{"price":10000,"closures":[{"track":"AB1","from":0,"until":120}]}'

    sleep 12
    as $ann GET /tenders/$id/ranking
    as $division PUT /tenders/$id/actual '{"closures":[{"track":"AB1","from":0,"until":495}]}'

Ann is cheaper, but holds a train for 7 minutes, which costs 143.50, so Bo wins. Bo then overruns into the same train, and is billed 3893.50.

## Routes
All but the first two rows need `Authorization: Bearer TOKEN`. A refusal has an `error` code, a `message`, and often the `field` at fault.

| Route | Who | What it does |
|-|-|-|
| `POST /join`, `POST /login` | anyone | Takes `name` and `password`, and returns a `token` |
| `GET /healthz` | anyone | Says that the server is up |
| `POST /logout` | signed in | Ends the session |
| `GET /contractors`; `PUT`, `DELETE /contractors/:name` | division | Lists, approves and revokes those who may bid |
| `POST /tenders` | division | Publishes a `title`, `closes_at` and `terms` |
| `POST /tenders/:id/cancel` | division | Calls a tender off before closing |
| `GET /tenders` | signed in | Lists the newest first. Takes `limit`, and the last page's `next` as `from` |
| `GET /tenders/:id`, `/tenders/:id/terms` | signed in | Shows its `stage` (bidding, judging, ranked or canceled), or its terms |
| `POST /tenders/:id/trial` | signed in | Runs the trains through any `closures`, and lists each one's passage. Saves nothing |
| `PUT`, `GET`, `DELETE /tenders/:id/bid` | contractor | Seals or replaces its `price` and `closures`, reads them, or withdraws |
| `GET /tenders/:id/ranking` | signed in | Shows the winner and every total, once ranked |
| `GET /tenders/:id/ranking/:rank` | signed in | Shows that bid's plan, delays and cancellations |
| `PUT /tenders/:id/actual` | division | Reports all the `closures` that really happened, and replaces the bill |
| `GET /tenders/:id/bill` | division, winner | Shows the overruns and what they cost |

## Terms
[example/terms.json](example/terms.json) has every field. Times are whole minutes from `starts_at`, for up to 366 days, and money has two decimal places.

- `line`: up to 200 sections in order, each with 1 to 8 named tracks.
- `timetable`: up to 10,000 train runs and 100,000 legs. A train has a leg for each section that it crosses. Nothing repeats, so list each day's runs.
- `headway`: the least gap between two trains on a track. `longest_wait`: how long a train may wait before it's canceled.
- `charges`: for each class of train, the cost of a minute's delay and of a cancellation. `overrun_fee`: the cost of each minute that a track is closed outside the plan.
- `work`: how many `minutes` each track has to be closed, counting only closures of at least `shortest_closure`.
- `window`: when a plan may close tracks. A plan has up to 1,000 closures.

## How trains run
Trains are served in the order that they're ready to leave a station, and then in the timetable's order. Each takes whichever track of the section lets it leave soonest. It goes after the trains already given that track, at least a headway behind one going its way, or a headway after an opposing one has left. It has to be clear of the track before a closure begins.

A train never makes up time, and is charged for its lateness at its last station. If its waits would add up to more than `longest_wait`, it's canceled where it stands, and is charged the cancellation alone.

## What's proved, checked and tested
Proved, trusting the store and sign-in:
- In an evaluation, opposing trains are never on one track at once, trains keep their headway, and none is on a closed track. Which train goes when, and so how late it is, is only tested, against a minute-by-minute model.
- Published terms and closing times never change, and nor does a bid's disruption once it's judged. That each plan is judged by its own tender's terms is only tested.
- Every saved bid closes each track for as long as its work requires. That a good plan is accepted is only tested.
- A disruption charge is the sum of its listed delays and cancellations, and is what the published rates give for each train's outcome.
- A bid can be changed only by its contractor, and only before closing. Until then no route can read it for anyone else. That nobody can even tell that it exists is only tested.
- Ranking puts the scores that it's given in order of price plus disruption, and loses none.
- Only the winner is billed, and only it and the division can read the bill. A bill is never negative, is zero with no overruns, and has no minute that the plan booked or that wasn't reported. That it has every other reported minute once, and the right extra disruption, is only tested.

Checked at every change: only the division approves, publishes, cancels or bills, and a ranking has every bid, at its sealed price and judged disruption.

Also only tested: the checks on terms, tie-breaks, what the replies show, crashes and disk faults during bidding and closing, bids that race the closing, and the largest tender.
