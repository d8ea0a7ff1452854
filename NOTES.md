# Notes

## Open questions
None.

## What must always hold
1. Every activity in the accepted plan has the equipment modes that it requires, from its start to its end.
2. Battery and storage are within their limits at every second of the accepted plan.
3. What the flight director has frozen never changes, and nothing is added to it.
4. When an activity is moved or delayed, its preparations move just as far, or else nothing moves. A delay changes only starts, each by exactly `by` seconds.
5. An accepted edit is never lost, or overwritten by someone who hadn't seen it, so they never bring back what it removed. A refused edit changes nothing.
6. A refusal names the first failure and the edits behind it, and never leaves out one of the latest 50 of those.
   - If the edit would have been accepted on its own base, at least one edit that its author hadn't seen is listed.
   - The edit that put a switch in the way stays behind the failure, however that switch is moved, so long as it stays in the way.
   - For a level, the edit with the largest amount is listed first, at least one activity of the refused edit is named, and no `amount` counts anything from before `since`.
7. A team edits only its own activities, and only the flight director freezes.
8. What a tapering rate held back is never available later, and tapering never hides a flat battery or full storage.

## Other rules
These are the ones that neither SPEC.md nor README.md gives.

**The replay**
- In one second, the activities that end make their switches first, then those that start make theirs, and then the starters' requirements apply. So an activity may switch on what it needs itself.
- Switching off and back on in one second interrupts an activity that's running through that second.
- Two activities that both start, or both end, in one second clash if they switch the same equipment to different modes.
- An unmet requirement's `since` is the latest switch of its equipment, even one to the mode that it was already in.
- A level's failure is at the first whole second at which it's outside its limits. In a tie, levels come before equipment, each in the order of README.md's table.
- Equipment draws nothing by being on, and pointing at the sun charges nothing. Only rates change the levels.
- Only the plan at the end of an edit is replayed, so one operation may break what a later one mends.

**Which refusal**
- A conflict comes first, then the first operation that can't be done, then a late preparation, and last the replay.
- An operation is refused first for its name, then for its team, then for the frozen portion, and last for a full plan, a start that's out of range or a preparation that can't be carried.
- If several activities are in the way, or one piece of equipment fails in several ways at once, the refusal gives one of them.

**Merging**
- An activity's time, its work and its link are merged separately, and `tapers` is part of its work. An operation conflicts if the one that it sets has changed since `base`, even if it was changed back, or by the same team. A removal conflicts with any change, and with a new link to the activity, which it would undo. A link conflicts with the removal of its target.
- An `add` conflicts with each edit since `base` that removed an activity of that name, whichever team's it was, even if the name is in use again. An edit that removes an activity and adds it back hasn't removed it.
- A delay conflicts with each edit since `base` that added, removed or changed the start of any of the sending team's activities, even one that the delay wouldn't move, or that another team carried. An edit that removes an activity and adds it back at the same start does none of those, since the history has only its net changes.
- A move or a delay carries the preparations that are linked in the latest plan, even those that its author hadn't seen.
- A link doesn't conflict with a move of its target, and doesn't move the preparation to catch up.

**The edits behind a failure**
- An accepted edit is listed if it added a need or a switch that's at fault, took away a switch that would have helped, or pushed the level toward the limit that it passed. It isn't if that has since been undone. A switch wouldn't have helped if its own activity switched away again before the failure.
- An activity is *in the way* of an unmet requirement if its own last switch of that equipment, up to the failure, is to another mode, and comes no earlier than the refused plan's last switch to the needed mode, up to the failure. The satellite's first mode counts as a switch before all others. Every version of the activity is judged against that same moment.
- If the refused plan has no such switch, only the activities in `switched_by` can be in the way, in each version whose last switch up to the failure is to another mode than the needed one.
- For each activity that's in the way in the refused plan, the edit that last put it in the way is listed, and names it. If that's the refused edit, it's in `in_this_edit`.
- If an earlier plan had the needed mode at the moment of the failure, the edit that last took it away is listed, unless the latest plan has it again. It names an activity for switching to a wrong mode only if that activity has been in the way ever since, in the refused plan too. An edit that's left with nothing to name isn't listed.
- An edit since `base` is also listed if it changed an activity that the refused edit changes, or a link to one.
- An overcharge or storage below 0 lists more, if any activity in the history or in the refused edit's changes has a tapering rate for that level. It also lists each edit since `base` that added, removed, or changed the time or work of an activity which, before or after that edit, had a rate for that level and started before `at`. The edit names those activities too, and they add nothing to its `amount` on that account.
- An edit since `base` is also listed if it made or undid a link to an activity that one of the refused edit's operations moves, delays or carries, even if a later operation puts it back. A move to where it already is moves nothing. The edit names the preparation, and gains no `amount` on that account. Removing a linked preparation undoes its link.
- Each activity is judged by itself, and only at the moment of the failure. So if a need was moved earlier to reach that moment, the move is listed, and not the edit that added it.
- The failing second of a level is the one that ends at `at`. Its `since` is the end of the latest second before that one in which some of the level's rates were held back, or 0 if there's none. For a flat battery or full storage, that's in the refused plan. For an overcharge or storage below 0, it's in the latest accepted plan.
- An activity's push counts the seconds from `since` to `at`, at its rates as written, and that one span is used for every version of it. In an overcharge or storage below 0, a tapering rate pushes nothing in the failing second.
- An edit's `amount` is a sum over the activities that it changed. For each, take the least that it pushes in any plan from that edit on, including the refused one, and subtract what it pushed just before the edit. Only results above 0 count. A charge's push toward a flat battery is negative, and an absent activity's is 0. So an edit that's listed only because it was unseen has an `amount` of 0.
- An activity of the refused edit that only matters before `since` isn't named. So taking back what's named can uncover an earlier failure.
- An edit's charges don't count against its drains in `amount`. One that adds a drain of 300,000 J and an equal charge has an `amount` of 300,000.
- A listed edit names its first 100 such activities, and `has_more_activities` says if there are others. Its `amount` counts them all. A conflict names activities in the same way.

**Links**
- A preparation is for one activity at a time.
- A delay moves each activity once, even one that's both delayed and carried. It doesn't move what a delayed preparation is for, unless that's delayed or carried too.
- Removing an activity leaves its preparations in the plan, unlinked.

**Freezing**
- A frozen activity's link isn't sent to the spacecraft, and can still change.
- A freeze is refused while what starts before `until` differs from how it was at `base`, since that's the revision that the spacecraft gets. The refusal lists the edits to the activities that differ, and once those are put back, the freeze goes through.
- A freeze makes no revision. It's written in the server's log.

**Sizes**
- The sequence is finite, with at most 20,000 activities and no archive. Frozen ones count, and one team can use them all. A longer mission needs a new sequence, which begins from the satellite's first state.
- An edit has at most 100 operations, however many activities they move, and a note 1,000 characters.
- A name is 1 to 64 lower-case letters, digits, hyphens or underscores.
- A start is 0 to 10,000,000,000, a duration 1 to 100,000,000, and a rate -10,000 to 10,000. `at` and `until` have the same range as a start, and a delay's `by` is 1 to 10,000,000,000.
- An edit with an unknown field gets 400.
