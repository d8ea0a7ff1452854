// What the reply to a failed replay must never do. These don't go by NOTES.md's rules for the edits
// behind a failure, but by what would mislead whoever reads it.
import ../model { Items }
import ../model_blame
import ../model_replay { Failure }
import ../replies { FailedReplay }
import ./world { Proposal, World }

// A proposal whose `merged` plan has this failure, and what the server said of it.
pub data Case {
  world: read World,
  proposal: read Proposal,
  merged: read Items,
  failure: read Failure,
  reply: read FailedReplay,
}

pub fn Case.check(self) {
  @expect_no_large_use_hidden()
  @expect_no_spoiler_hidden()
  @expect_no_link_hidden()
  @expect_no_taker_hidden()
  @expect_told_of_unseen_edit()
  @expect_own_activities_explain_it()
  @expect_no_bystander_listed()
}

// Whether the reply lists this edit, and it names this activity. The refused edit counts as the
// next revision.
fn Case.is_named(self, revision: Int, name: Text) -> Bool {
  if revision > @world.latest() { return @reply.in_this_edit.has(name) }
  @reply.listing.edits.any(it => it.revision == revision and it.activities.has(name))
}

// An activity that's been the same ever since it was added is all the work of that edit. So nothing
// smaller than the activity is listed ahead of that edit, or in its place among the first 50.
fn Case.expect_no_large_use_hidden(self) {
  (revisions, listed) = (@world.revisions, @reply.listing.edits)
  for name, item in @merged {
    push = model_blame.push(@failure, item)
    before = revisions.find_last_where(items => items.get(name) != item) else panic("0 is empty")
    if push <= 0 or before == @world.latest() or revisions[before].has(name) { continue }
    ahead = listed.find_where(it => it.revision == before + 1) else 50
    as_large = listed.first_items(ahead).count(it => it.amount is some(amount) and amount >= push)
    expect as_large == ahead
  }
}

// Whatever has to give way before a need can be met, its author is told who put it there.
fn Case.expect_no_spoiler_hidden(self) {
  if @reply.listing.has_more_edits { return }
  for name, item in @merged {
    if not model_blame.spoils_alone(@failure, item, @merged) { continue }
    last_harmless = @world.revisions.find_last_where(items => {
      not model_blame.spoils_alone(@failure, items.get(name), @merged)
    })

    expect @is_named((last_harmless else panic("0 is empty")) + 1, name)
  }
}

// If the edit would have left things elsewhere with one link as its author saw it, they're told who
// changed that link.
fn Case.expect_no_link_hidden(self) {
  for name in @world.decisive_links(@proposal, @merged) {
    told = @world.edits_since(@proposal.base, (revision, _) => @is_named(revision, name))
    expect not told.is_empty()
  }
}

// If an earlier plan had the mode that's needed, whoever took it away is listed, unless they did
// that by wrong switches, and none of those has stayed in the way.
fn Case.expect_no_taker_hidden(self) {
  revisions = @world.revisions
  last_met = revisions.find_last_where(items => model_blame.would_be_met(@failure, items.values()))
    else return
  if last_met == @world.latest() or @reply.listing.has_more_edits { return }

  (before, since) = (revisions[last_met], revisions[last_met + 1..] + [@merged])
  wrong = since[0].keys().filter(it => model_blame.switched_away(@failure, it, before, since[0]))
  if wrong.is_empty() or wrong.any(it => model_blame.stays_in_the_way(@failure, it, since)) {
    expect @reply.listing.edits.any(it => it.revision == last_met + 1)
  }
}

// If it would have been fine on its own base, an edit that its author hadn't seen is behind it.
fn Case.expect_told_of_unseen_edit(self) {
  if @world.is_fine_on_its_base(@proposal) {
    expect @reply.listing.edits.any(it => it.revision > @proposal.base)
  }
}

// Taking back what's in `in_this_edit` gets rid of this failure, and nothing there is a bystander.
fn Case.expect_own_activities_explain_it(self) {
  (guilty, latest) = (@reply.in_this_edit, @world.plan())
  if @failure.kind is :breach(_) { expect not guilty.is_empty() }

  expect not model_blame.outlasts_undoing(@failure, guilty, latest, @merged)
  for name in guilty {
    expect [latest, @merged].any(items => model_blame.is_involved(@failure, items.get(name)))
    expect not model_blame.is_red_herring(@failure, name, latest, [@merged])
  }
}

// An edit that the author had seen names only what has a part in the failure.
fn Case.expect_no_bystander_listed(self) {
  for listed in @reply.listing.edits {
    revision = listed.revision
    if revision > @proposal.base { continue }
    sides = @world.revisions[revision - 1..revision + 1]
    since = @world.revisions[revision..] + [@merged]
    for name in listed.activities {
      expect sides.any(items => model_blame.is_involved(@failure, items.get(name)))
      expect not model_blame.is_red_herring(@failure, name, sides[0], since)
    }
  }
}
