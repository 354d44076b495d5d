# Notes

## Open questions
SPEC.md is a short brief. These choices change who wins or what they pay, so the owner should confirm them.

- **What is a long wait?** Each tender sets it, and a train's waits at all stations count together.
- **May a cancellation cost less than a delay?** Then blocking the line could beat keeping trains moving, so such charges are refused.
- **What does an overrun cost?** A fee for each minute outside the plan, plus the extra disruption. Without the fee, an overrun past the end of the timetable would be free. Handing a track back early earns no credit.
- **Who may bid?** Only contractors whom the division has approved. The best bid wins with no further step, so otherwise any stranger could win with a price of zero.
- **Who says what really happened?** The division does. It may correct its report at any time, and there is no appeal.

## Rules that must always hold
1. Opposing trains are never on the same track at once in an evaluation, and no train is on a closed track.
2. Every plan is judged against the same timetable and charges, which can't change once they're published.
3. A plan that omits required work is rejected.
4. Each disruption charge is the sum of the delays and cancellations that it lists.
5. Nobody else sees my bid before closing, not even the division, and nobody changes it afterward.
6. The lowest price plus disruption wins, and no bid is left out of the ranking.
7. Only the winner pays for overruns, once, and only if a track was closed outside its plan.
