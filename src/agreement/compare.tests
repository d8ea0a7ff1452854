// Sends an edit or a freeze to the server, and expects the model's answer. Each workload in this
// folder makes up its own edits, and tries them here.
import json
import ../helpers { freeze }
import ../model { Items, Step }
import ../model_replay { Failure }
import ../replies { FailedReplay, Listing, refusal }
import ./checks { Case }
import ./wire { Answer }
import ./world { Proposal, World }

// Returns the server's answer, so that a workload can tell what it has covered.
pub fn try_edit(edit world: World, proposal: Proposal) -> Answer {
  answer = wire.send(proposal)
  match world.judge(proposal) {
    :conflict(listing) => expect answer == :conflict(listing)
    :refused(refused) => {
      expect answer is :refused(status, code, activity)
        and refused.answers.has("{status} {code} {activity}")
    }
    :failed(merged, failures) => {
      :failed(reply) = answer else panic("the replay should fail, but the answer is {answer}")
      expect_failure(world, proposal, merged, failures, reply)
    }
    :accepted(merged) => {
      expect answer == :accepted(world.latest() + 1, model.changed(world.plan(), merged))
      world.accept(proposal.team, merged)
    }
  }

  answer
}

// The same, for an author who has seen every edit.
pub fn try_on_latest(edit world: World, team: Str, steps: [Step]) {
  _ = try_edit(edit world, Proposal { team, base: world.latest(), steps })
}

fn expect_failure(
  world: World,
  proposal: Proposal,
  merged: Items,
  failures: [Failure],
  reply: FailedReplay,
) {
  shown = failures.map(failure => failure.json(merged))
  expect shown.has(reply.failure)
  failure = failures[shown.find(reply.failure) else panic("it's there")]

  Case { world, proposal, merged, failure, reply }.check()
  expect (reply.in_this_edit, reply.listing) == world.blame(proposal, merged, failure)
}

pub fn try_freeze(edit world: World, base: Int, until: Int) {
  reply = freeze(until, base)
  if world.judge_freeze(base, until) is some(unsent) {
    expect refusal(reply) == "409 conflict" and json.decode<Listing>(reply.body) == unsent
  } else {
    expect reply.status() == 200
    world.frozen_until = until
  }
}
