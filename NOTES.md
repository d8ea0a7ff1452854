# Notes

## Open questions
- **What should a move do if its preparation is frozen?** SPEC.md says that the preparation is carried along "unless that would alter the frozen portion". That could mean that the move is refused, or that the activity goes alone. It's refused here, so that nobody is parted from a preparation without knowing. To go alone, unlink the preparation in the same edit.
- **Is overcharging a failure?** It is here, and so is sending down more data than is stored. A real battery would stop charging when full, but SPEC.md only says that both stay within their limits.
- **Can a freeze be undone?** Not here, since what was sent can't be called back. So a freeze with a mistyped time is final too.

## What must always hold
1. Every activity in the accepted plan has the equipment modes that it requires, from its start to its end.
2. Battery and storage are within their limits at every second of the accepted plan.
3. What the flight director has frozen never changes, and nothing is added to it.
4. When an activity moves, its preparations move just as far, or else nothing moves.
5. An accepted edit is never lost, or overwritten by someone who hadn't seen it. A refused edit changes nothing.
6. A refusal names the first failure, and the edits behind it.
7. A team edits only its own activities, and only the flight director freezes.
