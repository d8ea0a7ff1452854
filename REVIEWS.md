# Reviews

## 2027-01-08, at 870c6d3

### Bugs, worst first
Each begins on a fresh server, and each step is a `POST /edits`.

**1. An `add` on an old base undoes a removal that its author hadn't seen.**
1. Imaging sends `{"base":0,"operations":[{"op":"add","name":"photo","start":100,"duration":10}]}`.
2. Imaging cancels it with `{"base":1,"operations":[{"op":"remove","name":"photo"}]}`.
3. Step 1's body arrives again, with no `idempotency-key`, as from a teammate or a client that lost its reply.

The right answer is 409 `conflict`, listing revision 2. NOTES.md's rule 5 says that an accepted edit is never "overwritten by someone who hadn't seen it", and under Merging, an operation conflicts if what it sets has changed since `base`, "even if it was changed back, or by the same team". Neither excepts `add`.

The program gave 201, and the canceled photo was back in the plan with no warning. It does the same on base 1, where a move, revise, delay, unlink or remove gets `conflict`. With one key on steps 1 and 3, the photo stays out.

**2. A refused edit that's retried under the same key can be accepted.** This is minor, and the fault may be in NOTES.md's wording.
1. Imaging sends, with `idempotency-key: k`, `{"base":0,"operations":[{"op":"add","name":"photo","start":100,"duration":10,"requires":{"heater":"on"}}]}`, and gets 409 `replay_failed`.
2. Power sends `{"base":0,"operations":[{"op":"add","name":"warm","start":0,"duration":10,"on_end":{"heater":"on"}}]}`.
3. Imaging repeats step 1, with the same key.

The right answer by NOTES.md is the same 409: a retry with the same key "gets the first reply". The program gave 201, and added the photo.

### For the owner to decide
Each of these was seen, and most are documented.
- **A delay carries other teams' preparations,** though its ticket says that the rest of the plan stays put (the open question in NOTES.md). So power can block imaging's delays by linking a frozen activity to one of imaging's later ones. They got `frozen_preparation` until imaging unlinked it.
- **A carry can override a move that its author hadn't seen.** Power linked `w` to imaging's `a`, and then moved it to 20. On the base before that move, imaging moved `a`, unlinked `w` and moved `a` back, which left `w` at 5,020. Within one team, the edit can make the link itself.
- **Replacing an activity in one edit doesn't count as removing it.** Imaging removed `b` and added another `b` at a new time. Power's link to the old `b`, on the base before, was accepted and attached to the new one.
- **One team can stop all editing.** With `STET_MEMORY=400M`, about 160 delays of a nearly full plan and 420 smaller ones filled the server. Power's add then got 507, and so did a removal. Freezes and a restart still worked.
- **A freeze with a mistyped time locks the plan for good.** `until` 10,000,000,000 was accepted.
- **The frozen portion needn't be safe by itself.** With a drain (0, 1000, battery -1000) and a charge (200, 800, battery 1000), a freeze until 100 was accepted. If only that portion reached the spacecraft, the battery would be flat at 301.
- **A log that's cut short opens with less in it.** With half of its log, a server of 20 revisions and a freeze started at revision 5 with nothing frozen. It reported only an incomplete last line, on standard error. This is the store's way of starting, and no `kill -9` caused it.

### Tried, with nothing wrong
- 432,000 random edits on the built server, with all seven operations, old bases, tapering and freezes, against a separate model in Python. It compared plans, levels, refusal codes, conflict lists, the time and subject of each failure, and a level's `since`, edits, names and amounts. Each of 2,376 edits that were fine on their own base, and failed the replay, was told of an unseen edit. None of them needed the last-resort listing of links, and the lists for equipment failures weren't compared.
- Bad, huge, null, repeated and unknown fields, odd notes, the edges of `by`, of queries and of a freeze, strangers, and callers with the wrong job.
- 32 copies of a delay at once, with a key and without, 100 races of a delay with a freeze, a key after a restart, and a second server on the same data.
- `kill -9` six times while a full plan was being delayed. No accepted edit was lost, and none was half done.
- Refusals on a history of 3 million changes, which took under 3 s.

## 2027-01-08, at d15fa9b
This review looked where the one above didn't. The code is the same, so that one's two bugs still stand.

### Bug
**A harmless move of a switch-off hides the edit that added it, so the wrong team is blamed.** On a fresh server, each step is a `POST /edits`:
1. Imaging sends `{"base":0,"operations":[{"op":"add","name":"warm","start":0,"duration":10,"on_end":{"heater":"on"}},{"op":"add","name":"rewarm","start":80,"duration":10,"on_end":{"heater":"on"}},{"op":"add","name":"photo","start":100,"duration":10,"requires":{"heater":"on"}}]}`.
2. Communications sends `{"base":1,"operations":[{"op":"add","name":"pass","start":200,"duration":10}]}`.
3. Power sends `{"base":2,"operations":[{"op":"add","name":"save","start":50,"duration":10,"on_start":{"heater":"off"}},{"op":"link","name":"save","prepares":"pass"}]}`.
4. Communications sends `{"base":3,"operations":[{"op":"move","name":"pass","start":201}]}`, which carries `save` from 50 to 51.
5. Imaging, which hasn't seen `save`, sends `{"base":1,"operations":[{"op":"remove","name":"rewarm"}]}`. It rightly gets `unmet_requirement` at 100.

The right answer lists power's revision 3, which is what undermined imaging's edit. SPEC.md promises "the edits behind" a failure. NOTES.md lists an edit that "added a need or a switch that's at fault" unless that has been undone, and `save` is still there. Its exception for a move that reaches the moment of the failure doesn't fit, since `save` leaves the heater off at 100 from either start.

The program listed communications' revision 4 and imaging's revision 1, and no edit of power's, with `has_more_edits` false. Without step 4, the edit fails at the same second and revision 3 is listed. Revision 3 stays hidden if communications moves `pass` back to 200, and it's also hidden if step 4 is power's own delay of `save` by 1.

### For the owner to decide
Each of these was seen. All but the last two follow NOTES.md.
- **The unseen link behind a failure can be left out.** Imaging delayed a drain `a` past a charge, moved `b` back and added a second drain. An unseen link from `a` to `b` carried `a` back too, and the battery went flat. That link was listed, until there was also a harmless unseen revision of another delayed activity, which was listed in its place. Fifty unrelated links by communications also crowded it out.
- **A withdrawn edit can be listed, while one that's still in the way isn't.** After a warm-up, three edits switched the heater off at 50, 60 and 70, and the one at 50 was then removed. A photo at 100 was told of those at 50 and 70, and not of the one at 60.
- **A merge can part a preparation from its activity with no warning.** With `warm` at 80, imaging moved `photo` from 100 to 5,000. If power had just unlinked them unseen, or linked them afterward on the older base, both edits got 201 and `warm` stayed at 80.
- **`late_preparation` lists no edits,** even when another team's unseen move caused it.
- **A link lets a third team move the preparation.** Communications linked `c` to power's `warm`, which was for imaging's photo. Imaging's move then carried `c`. README.md speaks only of consent to "the other team".
- **A short freeze can lock equipment for years.** Imaging added an activity (0, 100,000,000, requires the radio off). After a freeze until 1, it couldn't be shortened, and communications couldn't switch the radio on. The freeze's reply doesn't say what runs past `until`.
- **Copying a backup over a running server's log loses what's accepted next.** After an older `state.1` was copied in place, an edit got 201 and a freeze 200. The next start refused the data as damaged. This is the store's doing, and README.md says nothing on how to restore.
- **`/healthz` says `ok` while nothing can be saved,** as when the data folder has been removed and writes get 503.

### Tried, with nothing wrong
- 400,000 random edits on all four pieces of equipment, against a new model in Python. It compared `needed_by`, `switched_by`, `in_this_edit` and the listed edits of 59,000 unmet requirements and clashes, and the modes and `running` of `/status`. Of those lists, 107 went past 50 edits, and one needed the last-resort listing of links. The model counts a moved switch as a new one, as the program does, so it couldn't have shown the bug above.
- Upgrading 3 million changes that were written by the program from before tapering (76cec9e), near the memory limit, and with seven `kill -9`s during startup. A key's reply survived. The older program opened the data until something tapered, and then refused it without harm.
- A data folder that's removed, renamed, replaced or reached through a link while in use, a log that's replaced by a rename, flipped bits in the log, and a limit on file size that's reached and then lifted.
- 24 readers of a nearly full plan during delays, a freeze behind 32 slow refusals (1.2 s), and SIGTERM with edits waiting. With memory full, the plan and the status could be read, though a very large edit got 503.
- One key across teams, bodies and routes, keys on freezes, replies too large to keep, odd fields inside `requires`, odd paths, and repeated or empty tokens in TOKENS.
