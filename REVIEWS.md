# Reviews

## 2027-01-08, at 870c6d3

### Bugs, worst first
Each begins on a fresh server, and each step is a `POST /edits`.

**1. An `add` on an old base undoes a removal that its author hadn't seen.**
1. Imaging sends `{"base":0,"operations":[{"op":"add","name":"photo","start":100,"duration":10}]}`.
2. Imaging cancels it with `{"base":1,"operations":[{"op":"remove","name":"photo"}]}`.
3. Step 1's body arrives again, with no `idempotency-key`, as from a teammate or a client that lost its reply.

The right answer is 409 `conflict`, listing revision 2. NOTES.md's rule 5 says that an accepted edit is never "overwritten by someone who hadn't seen it", and under Merging, an operation conflicts if what it sets has changed since `base`, "even if it was changed back, or by the same team". Neither excepts `add`.

The program gave 201, and the canceled photo was back in the plan with no warning. It does the same on base 1, where a move, revise, delay, unlink or remove gets `conflict`. With one key on steps 1 and 3, the photo stays out.

**2. A refused edit that's retried under the same key can be accepted.** This is minor, and the fault may be in NOTES.md's wording.
1. Imaging sends, with `idempotency-key: k`, `{"base":0,"operations":[{"op":"add","name":"photo","start":100,"duration":10,"requires":{"heater":"on"}}]}`, and gets 409 `replay_failed`.
2. Power sends `{"base":0,"operations":[{"op":"add","name":"warm","start":0,"duration":10,"on_end":{"heater":"on"}}]}`.
3. Imaging repeats step 1, with the same key.

The right answer by NOTES.md is the same 409: a retry with the same key "gets the first reply". The program gave 201, and added the photo.

### For the owner to decide
Each of these was seen, and most are documented.
- **A delay carries other teams' preparations,** though its ticket says that the rest of the plan stays put (the open question in NOTES.md). So power can block imaging's delays by linking a frozen activity to one of imaging's later ones. They got `frozen_preparation` until imaging unlinked it.
- **A carry can override a move that its author hadn't seen.** Power linked `w` to imaging's `a`, and then moved it to 20. On the base before that move, imaging moved `a`, unlinked `w` and moved `a` back, which left `w` at 5,020. Within one team, the edit can make the link itself.
- **Replacing an activity in one edit doesn't count as removing it.** Imaging removed `b` and added another `b` at a new time. Power's link to the old `b`, on the base before, was accepted and attached to the new one.
- **One team can stop all editing.** With `STET_MEMORY=400M`, about 160 delays of a nearly full plan and 420 smaller ones filled the server. Power's add then got 507, and so did a removal. Freezes and a restart still worked.
- **A freeze with a mistyped time locks the plan for good.** `until` 10,000,000,000 was accepted.
- **The frozen portion needn't be safe by itself.** With a drain (0, 1000, battery -1000) and a charge (200, 800, battery 1000), a freeze until 100 was accepted. If only that portion reached the spacecraft, the battery would be flat at 301.
- **A log that's cut short opens with less in it.** With half of its log, a server of 20 revisions and a freeze started at revision 5 with nothing frozen. It reported only an incomplete last line, on standard error. This is the store's way of starting, and no `kill -9` caused it.

### Tried, with nothing wrong
- 432,000 random edits on the built server, with all seven operations, old bases, tapering and freezes, against a separate model in Python. It compared plans, levels, refusal codes, conflict lists, the time and subject of each failure, and a level's `since`, edits, names and amounts. Each of 2,376 edits that were fine on their own base, and failed the replay, was told of an unseen edit. None of them needed the last-resort listing of links, and the lists for equipment failures weren't compared.
- Bad, huge, null, repeated and unknown fields, odd notes, the edges of `by`, of queries and of a freeze, strangers, and callers with the wrong job.
- 32 copies of a delay at once, with a key and without, 100 races of a delay with a freeze, a key after a restart, and a second server on the same data.
- `kill -9` six times while a full plan was being delayed. No accepted edit was lost, and none was half done.
- Refusals on a history of 3 million changes, which took under 3 s.
