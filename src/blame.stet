// Finds the edits behind a failure, by going through the history from the newest edit to the
// oldest. These are all of the reasons to list an edit:
//
//   The failure           The edit                                       Decided in
//   a level               pushed the level toward its limit              pushes.stet
//   a clash, or a need    added a need or a switch, or took a remedy     roles.stet
//   a need                put an activity in the way                     spoilers.stet
//   a need                took away the mode that's needed               rewind.stet
//   any                   was unseen, and altered what this edit does    attempt.stet
//   a level that tapers   was unseen, and altered an earlier rate        attempt.stet
//
// The first three count only what no later edit has taken back, and that includes the refused edit.
// So its changes are traced first, which also finds those of its own activities that are to blame.
import ./activity { Name }
import ./attempt { Attempt }
import ./change
import ./history { Matches }
import ./modes { Unmet }
import ./pushes { PushTracer, Span }
import ./ranking
import ./replay { Failure }
import ./rewind { Need, Rewind }
import ./roles { Parties, RoleTracer }
import ./spoilers { SpoilerTracer }
import ./state { State }

// A failure, with the seconds that count toward a breach, or the activities that meet in a fault.
pub type Finding = breach(Span) | fault(Parties)

// The activities of the refused edit that are behind its failure, and the accepted edits that are.
pub data Blame { finding: Finding, proposed: List<Name>, accepted: Matches }

pub fn find(saved: State, attempt: Attempt, failure: Failure) -> Blame {
  spec latest = attempt.latest.activities
  spec refused = attempt.refused.activities
  proved require every name: Name {
    change.is_listed(attempt.changes, attempt.latest, attempt.refused, name)
  }

  proved require failure.is_true_of(refused.values())
  proved require every instant in 0..failure.instant() {
    replay.is_sound_at(refused.values(), instant)
  }

  // A refusal for a level always names an activity of the refused edit.
  claim if failure is :breach(_) and replay.is_sound(latest.values()) { result.proposed.size > 0 }

  claim if failure is :breach(breach) {
    result.finding is :breach(span)
      and span.breach == breach
      and span.since < breach.second
      and span.is_between(latest.values(), refused.values())
  }

  match failure {
    :breach(breach) => {
      span = Span(breach, attempt.latest.activities.values(), attempt.refused.activities.values())
      prove if replay.is_sound(latest.values()) {
        any name: Name {
          span.pushed(refused.get(name)) > span.pushed(latest.get(name))
        }
      } by {
        prove replay.is_sound_at(refused.values(), 3 * span.since)
        prove replay.is_sound_at(latest.values(), 3 * breach.second)
        pushes.some_push_rose(span, latest, refused)
      }

      of_breach(saved, attempt, span)
    }
    :fault(fault) => {
      parties = Parties(fault, attempt.refused)
      match fault.trouble {
        :clash => of_clash(saved, attempt, parties)
        :unmet(unmet) => of_unmet(saved, attempt, parties, unmet)
      }
    }
  }
}

fn of_breach(saved: State, attempt: Attempt, span: Span) -> Blame {
  claim result.finding == :breach(span)
  claim every name: Name {
    result.proposed.has(name)
      == (attempt.changes.get(name) is some(change)
        and span.pushed(change.after) > span.pushed(change.before))
  }

  proposed = attempt.changes.filter((_, it) => span.push(it.after) > span.push(it.before))

  var tracer = PushTracer(span)
  for name, change in attempt.changes { _ = tracer.lasting_rise(name, change) }

  tapering_matters = attempt.may_have_missed_tapering(saved, span.breach)
  accepted = ranking.search(saved, (revision, name, change) => {
    rise = tracer.lasting_rise(name, change)
    is_behind = rise > 0
      or attempt.is_redirected_by(revision, name, change)
      or (tapering_matters and attempt.missed_early_rate(revision, change, span.breach))
    if is_behind { rise } else { none }
  })

  Blame { finding: :breach(span), proposed: proposed.keys().sorted(), accepted }
}

fn of_clash(saved: State, attempt: Attempt, take parties: Parties) -> Blame {
  var roles = RoleTracer(parties.fault)
  proposed = attempt.changes.filter((name, change) => roles.did_lasting_harm(name, change))
  accepted = history.search(saved, 0, (revision, changes) => {
    history.pick(changes, (name, change) => {
      roles.did_lasting_harm(name, change) or attempt.is_redirected_by(revision, name, change)
    })
  })

  Blame { finding: :fault(parties), proposed: proposed.keys().sorted(), accepted }
}

// Both tracers have to see every change, so neither is called after an `or`.
fn of_unmet(saved: State, attempt: Attempt, take parties: Parties, unmet: Unmet) -> Blame {
  fault = parties.fault
  need = Need { equipment: fault.equipment, mode: unmet.needed, instant: fault.instant }
  var roles = RoleTracer(fault)
  var spoilers = SpoilerTracer(need, attempt.refused.activities.values(), parties.switched_by)
  proposed = attempt.changes.filter((name, change) => {
    did_harm = roles.did_lasting_harm(name, change)
    put_in_the_way = spoilers.put_in_the_way(name, change)
    did_harm or put_in_the_way
  })

  var rewind = Rewind(need, attempt.latest.activities.values())
  accepted = history.search(saved, 0, (revision, changes) => {
    loss = rewind.undo(changes)
    history.pick(changes, (name, change) => {
      did_harm = roles.did_lasting_harm(name, change)
      put_in_the_way = spoilers.put_in_the_way(name, change)
      took_the_mode = loss is some(it)
        and (it.took_right_switch(change)
          or (it.made_wrong_switch(change) and spoilers.has_stayed_in_the_way(name, change)))
      did_harm
        or put_in_the_way
        or took_the_mode
        or attempt.is_redirected_by(revision, name, change)
    })
  })

  Blame { finding: :fault(parties), proposed: proposed.keys().sorted(), accepted }
}
