# Notes

## Open questions
SPEC.md is a short brief. These choices change who wins or what they pay, so the owner should confirm them.

- **Should a timetable name each train's track?** It doesn't, and trains choose without looking ahead, so a rare workable timetable is refused. On two tracks with a headway of 2, that happens to outbound trains at 20–30, 20–40 and 40–60, with an inbound one at 40–60.
- **May the division reject a winner?** It can't, even if it has revoked that contractor or the only bid is absurdly high, and it can't cancel after closing. The alternatives are a highest price in the terms, or passing the award to the next bid.
- **Does the division run the server?** Bids are sealed against callers only. Whoever runs it can read them in the data folder, and the log shows which account bid and when. If that's the division, it needs a neutral host.
- **What is a long wait?** Each tender sets it, and a train's waits at all stations count together.
- **May a cancellation cost less than a delay?** Then blocking the line could beat keeping trains moving, so such charges are refused.
- **What does an overrun cost?** A fee for each minute outside the plan, plus the extra disruption. Without the fee, an overrun past the end of the timetable would be free. Handing a track back early never reduces the fee.
- **Who may bid?** Only contractors whom the division has approved. The best bid wins with no further step, so otherwise any stranger could win with a price of zero.
- **Who sees the bids after closing?** Anyone with an account sees every price and plan, so that the ranking can be checked.
- **Who says what really happened?** The division does. It may correct its report at any time, and there is no appeal. A report isn't compared with today's date.

## Rules that must always hold
1. Opposing trains are never on the same track at once in an evaluation, and no train is on a closed track.
2. Every plan is judged against the same timetable and charges, which can't change once they're published.
3. A plan that omits required work is rejected.
4. Each disruption charge is the sum of the delays and cancellations that it lists.
5. Nobody else sees my bid before closing, not even the division, and nobody changes it afterward.
6. The lowest price plus disruption wins, and no bid is left out of the ranking.
7. Only the winner pays for overruns, once, and only if a track was closed outside its plan.
8. A bill lists only the delays and cancellations that the reported closures cause, and is zero when there's no overrun.
9. No bid is accepted that closes a track with no work.
10. A train leaves at the first minute at which it fits.

## Other rules
- A timetable is refused unless every train runs on time with no track closed, so that no contractor pays for its conflicts.
- A tender has to close no later than its window opens. It has at least one job, and at most one for each track.
- A plan is rejected when it's sent, so it can be mended before closing. The contractor's earlier bid stands.
- Two closures of one track can't overlap, in a plan or a report. Two that touch count separately toward `shortest_closure`.
- A plan gets `no_work` only if it has no other flaw. A bid that an earlier build sealed stands and is ranked, even if it closes a track with no job.
- If tracks are equally soon, a train going the way that the line is listed takes the first, and an opposing one takes the last.
- Stations hold any number of waiting trains. A train that will be canceled holds up no other while it waits.
- Equal totals go to the plan that disrupts less, then to the bid that was sealed first, then by name. Replacing a bid seals it anew.
- A contractor whose approval is revoked can't seal another bid, but those that it has sealed stand unless it withdraws them.
- The bids on a canceled tender are never opened.
- Any closure outside the plan is an overrun, including an early start or another track.
- A saved bill stays as it is until a new report replaces it, even if an earlier build worked it out by other rules.
- A name can't have an @ after its first character, since the service can't confirm an email address.
- Accounts can't be deleted, since their bids are part of the record.
