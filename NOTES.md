# Notes

## Rules that must always hold
1. Opposing trains are never on the same track at once in an evaluation, whatever their priorities, and no train is on a closed track.
2. A train leaves at the first minute at which it fits.
3. No train is delayed or canceled by one of lower priority. With all the lower trains taken out of the timetable, it runs just the same.
4. No train waits longer than its class may, and no delay costs more than canceling that train.
5. Every plan is judged against the same timetable, charges, priorities and waits, which can't change once they're published. One ranking charges equal plans the same, since every bid in it is judged as the build that finishes it runs trains.
6. A plan is rejected if it omits required work, or closes a track with no work. A trial never gives a place to closures that wouldn't pass as a plan.
7. Each disruption charge is the sum of the delays and cancellations that it lists, and a trial's `total` is its price plus that sum.
8. Nobody else sees my bid before closing, not even the division, and nobody changes it afterward.
9. The lowest price plus disruption wins, and no bid is left out of the ranking.
10. Only the winner is billed, and its bill lists only the delays and cancellations that the reported closures cause. A winner that closes just what it planned pays nothing, even if an earlier build ranked it on less than its bill now lists. Any other pays once for each minute that a track was closed outside its plan, and pays for all disruption beyond what it was ranked on.
11. A trial saves nothing, and changes no bid or ranking.
12. A replaced password doesn't work unless its account chooses it again. A shut-out account never works again, and nor does a session that was ended by a new password or by shutting out.

## Other rules
### Terms
- A class's `priority` or `longest_wait` may be left out, but `null` gets 400, as it isn't a whole number.
- `POST /trial` reports any flaw in the terms before any in the closures, even a 422 before a 400.

### Trains
- If tracks are equally soon, a train going the way that the line is listed takes the first, and an opposing one takes the last.
- Stations hold any number of waiting trains. A train that will be canceled holds up no other while it waits.

### Bids and trials
- A plan is rejected when it's sent, so it can be mended before closing. The contractor's earlier bid stands.
- Two closures of one track can't overlap, in a plan or a report. Two that touch count separately toward `shortest_closure`.
- A plan gets `no_work` only if it has no other flaw. A bid that an earlier build sealed stands and is ranked, even if it closes a track with no job.
- A trial with a bad `price` gets its 400 before any 422 for its closures, as a bid does.
- Replacing a bid seals it anew, so it loses its place in a tie.
- A contractor whose approval is revoked can't seal another bid, but may still withdraw one.
- The bids on a canceled tender are never opened.

### Rankings and bills
- Since every start begins a tender's `judging` again, it's ranked only once the server stays up for the whole of that stage, which lasts seconds.
- The division alone says what the winner really closed. It may correct its report at any time, and there is no appeal. A report isn't compared with today's date.
- A saved bill stays until a new report replaces it, even if an earlier build worked it out by other rules. A bill's `planned_disruption` and a trial's `rank` go by the amounts that the bids were ranked on, though a trial of the same plan may now show another.

### Accounts
- A name can't have an @ after its first character, since the service can't confirm an email address.
- Accounts can't be deleted, since their bids are part of the record. A shut-out division keeps its name, so nobody can join under it.
- If an earlier build left several division accounts, they all work until a start with a new name shuts them all out.
