# Satellite activity sequence

This is an HTTP service in which three teams share one timed plan for a made-up satellite. The teams are imaging, power and communications, and one team's edit can easily spoil another's work, as when power switches off a heater that a photo needs.

So the service merges each edit into the latest plan, and replays that plan from the start. If anything would fail, it refuses the edit, and returns the first failure and the edits behind it. A flight director freezes each portion of the plan before sending it to the spacecraft.

## The satellite and its plan

The satellite has four pieces of equipment, each of which is in one mode at a time. It also has two levels, which have to stay within their limits.

| Part | Modes or limits | At first |
|-|-|-|
| `heater`, `camera`, `radio` | `off`, `on` | `off` |
| `pointing` | `sun`, `target`, `ground`, `slewing` | `sun` |
| battery | 100,000 to 500,000 joules | 400,000 |
| storage | 0 to 64,000 megabytes | 0 |

The plan is made of *activities*, such as a photo or a warm-up, and each belongs to the team that added it. An activity has a `name`, a `start` and a `duration`, with times in whole seconds from the start of the sequence. It may also have these fields:
- `requires` gives the modes that it needs from its start to its end.
- `on_start` and `on_end` give the modes that it switches to, which last until the next switch.
- `battery_rate` and `storage_rate` give what it adds in each second. A negative rate takes away.
- `tapers` says whether its charge or its downlink tapers off at the limit. It's false if left out.

A team changes the plan by sending an *edit*, which is a list of *operations*, such as adding or moving an activity. The empty plan is *revision* 0, and each accepted edit makes the next revision. An edit gives its `base`, which is the revision that its author was looking at.

## Running it

Build the server, and start it with a secret token for each team and for the director:

    stet build
    TOKENS=imaging:imaging-demo-token,power:power-demo-token,communications:communications-demo-token,director:director-demo-token tmp/main

It listens on 127.0.0.1:8080, and saves its data in data/. The examples below follow on from each other, and begin with no data. In another terminal, define a function that calls the server as one of those four. It needs curl 7.82 or later.

    call() { curl -s -H "Authorization: Bearer $1-demo-token" "127.0.0.1:8080$2" ${3:+--json} ${3:+"$3"}; echo; }

Power switches the heater on, and imaging plans a photo that needs it. These edits make revisions 1 and 2:

    call power /edits '{"base":0,"operations":[{"op":"add","name":"warm","start":0,"duration":60,"on_end":{"heater":"on"},"battery_rate":-40}]}'
    call imaging /edits '{"base":1,"operations":[{"op":"add","name":"photo","start":100,"duration":30,"requires":{"heater":"on"},"storage_rate":200}]}'

Power hasn't seen the photo, and tries to switch the heater off in the middle of it:

    call power /edits '{"base":1,"operations":[{"op":"add","name":"save","start":110,"duration":1,"on_start":{"heater":"off"}}]}'

That gets 409, and nothing is saved. The reply says what would fail, which of power's activities is at fault, and that imaging's revision 2 added the need:

    {"error":"replay_failed","message":"at 110 s, heater has to be on, but is off",
     "failure":{"kind":"unmet_requirement","at":110,"equipment":"heater","needed":"on","found":"off",
                "since":110,"needed_by":["photo"],"switched_by":["save"]},
     "in_this_edit":["save"],
     "edits":[{"revision":2,"team":"imaging","accepted_at":"…","note":"",
               "activities":["photo"],"has_more_activities":false}],
     "has_more_edits":false}

### Linking a preparation

A *preparation* is an activity that's linked to the one that it's for, and has to end by the time that one starts. Power links its warm-up to the photo. When imaging then moves the photo from 100 to 400, the warm-up is carried from 0 to 300:

    call power /edits '{"base":2,"operations":[{"op":"link","name":"warm","prepares":"photo"}]}'
    call imaging /edits '{"base":3,"operations":[{"op":"move","name":"photo","start":400}]}'
    call communications /plan

Only the preparation's team can link it, and the team at either end can unlink it. A link is consent to every team along its chain, since any of them may then move the preparation. If communications linked a call to power's warm-up, imaging's move of the photo would carry the call too. Imaging can even put the warm-up anywhere that passes the replay, by moving the photo, unlinking the warm-up and moving the photo back.

### Freezing a portion

The director freezes a portion first and then sends it, since teams can edit it until it's frozen. An activity is frozen as a whole if it starts before `until`, so this freezes the warm-up, and imaging's next move gets 409 `frozen_preparation`:

    call director /freeze '{"base":4,"until":360}'
    call imaging /edits '{"base":4,"operations":[{"op":"move","name":"photo","start":500}]}'

A move or a delay never carries a preparation out of the frozen portion, or into it. To go without the preparation, unlink it earlier in the same edit.

A freeze is final, even one with a mistyped time. The frozen portion needn't be safe by itself, since only the whole plan is replayed. A frozen drain may rely on a later charge, and would flatten the battery if that charge never reached the spacecraft.

### Tapering

An activity with `"tapers":true` stops charging while the battery is full, and stops sending while storage is empty. Only a positive `battery_rate` and a negative `storage_rate` taper, and the rest of the activity is unaffected. In each second the ordinary rates apply in full, the tapering rates together then give as much as there's room for, and the level is checked after that. What didn't fit is held back. So an ordinary rate can still overcharge, or send down more than is stored.

A survey nearly empties the battery, and power charges it for as long as there's sunlight:

    call imaging /edits '{"base":4,"operations":[{"op":"add","name":"survey","start":1000,"duration":100,"battery_rate":-2900}]}'
    call power /edits '{"base":5,"operations":[{"op":"add","name":"sun","start":1100,"duration":1000,"battery_rate":1000,"tapers":true}]}'
    call power '/status?at=2100'

In the status, `unused` is the total that has been held back so far:

    "battery":{"level":500000,"lowest":100000,"highest":500000,"unused":607600}

Two more drains would then flatten the battery:

    call communications /edits '{"base":6,"operations":[{"op":"add","name":"call","start":2000,"duration":300,"battery_rate":-500}]}'
    call power /edits '{"base":7,"operations":[{"op":"add","name":"bake","start":3000,"duration":400,"battery_rate":-1000}]}'

Charge was last held back at 2100, so only the seconds `since` then count. The survey isn't listed, and the call answers for just its last 200 seconds:

    {"error":"replay_failed","message":"at 3301 s, battery is 99000, which is under 100000",
     "failure":{"kind":"too_low","at":3301,"resource":"battery","level":99000,"limit":100000,"since":2100},
     "in_this_edit":["bake"],
     "edits":[{"revision":7,"team":"communications","accepted_at":"…","note":"","amount":100000,
               "activities":["call"],"has_more_activities":false}],
     "has_more_edits":false}

## Routes

Everyone with a token can read everything. Only the teams edit, and only the director freezes.

| Route | What it does |
|-|-|
| `GET /plan` | Returns the `revision`, `frozen_until`, and the activities in order of time |
| `GET /status?at=SECOND` | Returns the modes, the levels with their `unused`, and what's running then |
| `POST /edits` | Takes `base`, `operations` and an optional `note`, and returns the new revision and its changes |
| `GET /edits?after=0&limit=100` | Lists the accepted edits, oldest first |
| `GET /edits/REVISION` | Returns one edit, with each activity before and after |
| `POST /freeze` | Takes `base`, which is the revision to be sent, and `until` |
| `GET /healthz` | Says whether the server is up. Only this needs no token |

Each operation has an `op` and an activity's `name`. An edit's operations take effect in order, and either all of them do or none does.

| `op` | Other fields | What it does |
|-|-|-|
| `add` | All of the activity's | Adds the activity |
| `move` | `start` | Moves it. Its preparations move just as far, and so do theirs |
| `delay` | `by` | Starts it that many seconds later, along with each activity of its team that starts no earlier. All their preparations are carried, even those that are another team's or start earlier, and the rest of the plan stays put |
| `revise` | All of the activity's but `start` | Replaces those fields, and clears any that are left out |
| `link` | `prepares` | Makes it a preparation for the activity of that name |
| `unlink` | None | Undoes its link |
| `remove` | None | Removes it |

To retry an edit safely, send an `idempotency-key` header. A team's tokens share their keys. For a day, a retry of an accepted edit gets the first reply, or 409 `already_done` if that was too large to keep, as when thousands of activities were moved. A retry of a refused edit is judged afresh, and may be accepted.

### Refusals

A refusal has an `error` and a `message`. An edit gets `conflict` if it would overwrite something that was accepted after its `base`.

| Status | `error` | It also has |
|-|-|-|
| 409 | `replay_failed` | `failure`, whose `kind` is `unmet_requirement`, `clash`, `too_low` or `too_high`. `in_this_edit` and `edits` say what's behind it |
| 409 | `conflict` | `edits`, the ones since `base` that it conflicts with |
| 409 | `frozen`, `frozen_preparation`, `late_preparation`, `out_of_range`, `name_taken`, `no_such_activity`, `plan_full` | `activity` |
| 409 | `no_such_revision`, `cannot_thaw` | |
| 403 | `not_yours`, `not_a_team`, `not_the_director` | `activity`, for the first |

A conflict, a clash or an unmet requirement lists the latest 50 edits behind it, newest first. For `too_low` and `too_high`, each edit has an `amount`: how far it pushed the level toward that limit from the failure's `since` to its `at`, at the rates as written, in joules or megabytes. Those refusals list the latest 50 and the 50 largest, each once, with the largest first. In a tie the newer edit wins. In every list, `has_more_edits` says whether any were left out.

NOTES.md has the finer rules, such as just what conflicts, which edits are behind a failure, and the limits on sizes.

## What's proved, and what's only tested

In short, it's proved that a saved plan meets every requirement and stays within its limits, that the frozen portion never changes, and that an accepted edit does just what it asked for. Finding the edits behind a refusal is only tested. `stet prove --thorough` checks the proofs, and `stet test --thorough --scripts` runs the tests.

The proofs are about requests that run to their end, so a server that's short of memory, disk or CPU time may still refuse a good edit or freeze. They take the store's word for how its tables behave. The claims share a few things with the code, so these are only tested: the satellite's limits and first state, which field is which equipment's, and which activities an operation names.

**These are proved of every save,** whichever route makes it, and are also checked as the server runs:
- A plan that has changed passes the replay.
- The times and the work in the frozen portion stay as they were, and nothing is added to it. Only the director freezes, and nobody thaws.
- A team changes only its own activities, except that it may carry or unlink a linked preparation.
- Another team's preparation moves just as far as the activity that it's for, unless the editing team owns that activity, and removes it or undoes the link. A team's own preparations are covered under edits, below.
- The history has every change and no others, under the team that made it, and is never rewritten.

It's also proved that a save that changes the plan leaves each preparation ending by the time that its activity starts, whatever was stored before. The proof about carrying supposes that this was true before the save, as it is of a new server. Nothing checks the links, or replays the plan, when the data is opened.

**These are proved of the replay,** for any plan:
- It passes a plan exactly when every requirement is met for its whole duration, no switches clash, and battery and storage are always within their limits.
- A failure that it finds is real, there's none earlier, and a tie goes as NOTES.md says. An unmet requirement's `since` is the latest switch.
- The modes, the levels and the `unused` that are worked out for `/status` are those of the replay. The levels are those that you'd get by going one second at a time.
- Only tapering rates are held back, and only in a second that ends with the level at their limit or past it.
- A level is what the written rates add up to, less all that has been held back, and that total never falls. So tapering never leaves the battery fuller, or storage emptier, than the written rates would. If no activity tapers, nothing is held back.

**These are proved of an edit or a freeze,** once its caller and its `base` have been accepted:
- An accepted edit stores just what its operations give, done in order, and none of them was forbidden. src/meaning.stet says what each does, and what forbids it.
- Over a whole edit, each preparation moves just as far as what it prepares, and any other activity stays put. The exceptions are the team's own activities that it moved, linked, unlinked or removed by name, and preparations whose link to one of its activities it undid. In an edit with a delay, this covers only other teams' activities.
- Each delay moves the team's activities from the named one's start on, their preparations and nothing else. Each goes exactly `by` seconds, and only its start changes.
- An accepted edit has no conflict with any edit since its base. It doesn't bring back an activity that those edits removed, remove one that they changed, or change the work, link or start that they gave it. The exception is that a preparation may be carried, even by a link that this edit makes.
- An edit is refused only if it has a conflict, an operation is forbidden, a preparation is late, or the replay fails. A refused edit changes nothing. The reason that's found for refusing an operation is true of the first one that can't be done.
- A freeze that isn't a thaw goes through exactly when the activities that start before `until` have the names, times and work that they had at its base, going by the history.

**These are proved of what's found behind `too_low` or `too_high`:**
- `since`, and each activity's push, are as NOTES.md says. An activity that was over by `since` pushes nothing. Adding the pushes up into an `amount` is only tested.
- `in_this_edit` has just the activities whose push the refused edit raised. There's at least one, supposing that the stored plan passes the replay, as every saved one does.

**These are proved of the list that's chosen for `too_low` or `too_high`,** from the edits and amounts that were found:
- The edit with the largest amount is listed first, and the rest follow by amount, the newer first in a tie.
- The latest 50 and the 50 largest are all listed, each once, and there are 100 at most.
- It's marked as having more exactly when an edit is left out.

**The rest is only tested:**
- Tests cover what a refusal says beyond that. This includes which of several true reasons it gives, the edits that a conflict lists, `needed_by` and `switched_by`, finding the edits behind a failure and their amounts, and that a level lists none beyond the latest and the largest.
- They check that the edit which put a switch in the way stays listed as the switch is moved, and that nobody is listed for a switch that was withdrawn.
- They check that an edit which was fine on its own base, and fails its replay, is told of an edit that its author hadn't seen.
- They cover sign-in, reading requests, writing replies, opening older data, and surviving crashes, retries and races.

The server is compared with a plain model on random edits and freezes, by all three teams and on the whole satellite. That compares the plan, each refusal's code, every field of a failure, and the edits that are listed, name for name and with their amounts. Some of its histories have more edits behind each limit than can be listed. Others keep tapering, and compare the status too, or keep switching one piece of equipment, or delay activities and move one back without having seen the latest links. Scripts run the built program on a full plan. There an ordinary edit takes about 0.02 s, even with tapering rates and the longest durations, a delay of the whole plan about 0.3 s, and 100 moves or delays that each carry the whole plan 1 to 2 s.

`PROGRAM=tmp/main PORT=8081 slow/history.py` tries the refusals on a history of over a million changes, where each takes 1 to 3 s. It runs for about a minute, so `stet test` leaves it out.

## Looking after a server

TOKENS is a list of `name:token` pairs, and may give one name several tokens. HOST and PORT say where the server listens, and DATA is the folder for its data.

Stop the server before restoring its data, or copying that by hand. If an older copy is put in place while it runs, the edits that it accepts next are lost.

`/healthz` doesn't say whether the server can save. It still answers `ok` while writes get 503, as when the data folder has been removed.

Data that was saved before there was tapering opens with `tapers` false throughout. Going back to that older program may take a backup.

### What the history costs

The whole history is kept in memory, with no quota, and never shrinks. It grows with each activity that an edit changes, including those that it delays or carries. STET_MEMORY sets the server's memory limit, as in `STET_MEMORY=2G`, and the data may use three quarters of that. A failed replay may read the whole history, and one for a level always does, at times more than once, while other writers wait.

| Measured after | Memory | Disk | A refusal for a level |
|-|-|-|-|
| Ordinary use: 100,000 edits of one activity each, with no notes | 24 MB | 26 MB | 0.1 s |
| At worst: 138 moves that each carry a full plan, with the longest names | 750 MB | 1.5 GB | 2 s |

So one team can fill a 1 GB server for good with about 140 small requests, such as delays of a full plan. It then refuses such edits, and takes 10 s to restart. The only remedy is more memory.

A history can also outgrow the 20 s of CPU and 256 MB that one edit may use. An edit that fails its replay is then still refused, but with 422 `over_cpu` or 413 `over_memory` in place of the explanation. Extrapolating, the first takes about 1,000 moves of a full plan. The second takes about 2 million different names that have used the level that fails.
