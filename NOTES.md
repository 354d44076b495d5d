# Notes

## Open questions
- Should an account be stopped from choosing one of its earlier passwords again? Rule 16 says that a replaced one never works again, but a new one is to be "checked as on joining", which knows no history. So whoever has the current password may choose an old one. Its sessions stay ended.
- Should a new `DIVISION_NAME` shut the old division out even if `DIVISION_PASSWORD` is missing or too weak? That would leave no division at all, so such a start logs a warning and changes no account. The name can be tried again.

## Rules that must always hold
1. Opposing trains are never on the same track at once in an evaluation, whatever their priorities, and no train is on a closed track.
2. Every plan is judged against the same timetable, charges, priorities and waits, which can't change once they're published.
3. A plan that omits required work is rejected.
4. Each disruption charge is the sum of the delays and cancellations that it lists.
5. Nobody else sees my bid before closing, not even the division, and nobody changes it afterward.
6. The lowest price plus disruption wins, and no bid is left out of the ranking.
7. Only the winner pays for overruns, once, and only if a track was closed outside its plan.
8. A bill lists only the delays and cancellations that the reported closures cause. A winner that closes just what it planned pays nothing. Any other pays for all disruption beyond what it was ranked on.
9. No bid is accepted that closes a track with no work.
10. A train leaves at the first minute at which it fits.
11. No train is delayed or canceled by one of lower priority. With all the lower trains taken out of the timetable, it runs just the same.
12. No train waits longer than its class may, and no delay costs more than canceling that train.
13. A trial's `total` is its price plus the delays and cancellations that it lists.
14. Closures that wouldn't pass as a plan are never given a place.
15. A trial saves nothing, and changes no bid or ranking.
16. A replaced password, a shut-out account and their sessions never work again.
17. One ranking charges equal plans the same. Every bid in it is judged as the build that finishes it runs trains.

## Other rules
- Each tender sets a longest wait, and a class may have its own instead. Charges are refused if a class's cancellation costs less than its wait, since blocking the line could then beat keeping trains moving.
- A class's `priority` or `longest_wait` may be left out, but `null` gets 400, as it isn't a whole number.
- `POST /trial` reports any flaw in the terms before any in the closures, even a 422 before a 400.
- Bids stay sealed, so a trial's `rank` is `null` while its tender is `bidding` or `judging`, and for good if it's canceled, even if it has no bids or only the caller's.
- A trial with a bad `price` gets its 400 before any 422 for its closures, as a bid does.
- Only contractors whom the division has approved may bid, since the best bid wins with no further step.
- Once a tender is ranked, anyone with an account sees every price and plan, so that the ranking can be checked.
- The division alone says what the winner really closed. It may correct its report at any time, and there is no appeal. A report isn't compared with today's date.
- A timetable is refused unless every train runs on time with no track closed, under its own priorities, so that no contractor pays for its conflicts.
- A tender has to close no later than its window opens. It has at least one job, and at most one for each track.
- A window that's too long is a flaw in the terms, so it's reported before a bad `closes_at`, or a flaw in a trial's closures.
- A plan is rejected when it's sent, so it can be mended before closing. The contractor's earlier bid stands.
- Two closures of one track can't overlap, in a plan or a report. Two that touch count separately toward `shortest_closure`.
- A plan gets `no_work` only if it has no other flaw. A bid that an earlier build sealed stands and is ranked, even if it closes a track with no job.
- If tracks are equally soon, a train going the way that the line is listed takes the first, and an opposing one takes the last.
- Stations hold any number of waiting trains. A train that will be canceled holds up no other while it waits.
- Equal totals go to the plan that disrupts less, then to the bid that was sealed first, then by name. Replacing a bid seals it anew.
- A contractor whose approval is revoked can't seal another bid, but those that it has sealed stand unless it withdraws them.
- The bids on a canceled tender are never opened.
- Any closure outside the plan is an overrun, including an early start or another track.
- A winner that closes just what it planned pays nothing even if an earlier build ranked it on less than its bill now lists.
- Every start of the server, upgraded or not, begins a tender's `judging` again from its first bid. So it's ranked only once the server stays up for the whole of that stage, which lasts seconds.
- A ranking never changes, and a saved bill stays until a new report replaces it, even if an earlier build worked them out by other rules. A bill's `planned_disruption` is always what the winner was ranked on, though a trial of its plan may now show another amount. A trial is placed among the amounts that the bids were ranked on.
- A name can't have an @ after its first character, since the service can't confirm an email address.
- Accounts can't be deleted, since their bids are part of the record.
- A shut-out division keeps its name, so nobody can join under it.
- If an earlier build left several division accounts, they all work until a start with a new name shuts them all out.
