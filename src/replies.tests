// Reads the server's refusals, for the tests to compare.
import json { Json }
import server/scenarios { Reply }

// The status and the code of a refusal, as in "409 name_taken".
pub fn refusal(reply: Reply) -> Text { "{reply.status()} {reply.text_at("error")}" }

// An accepted edit that a refusal lists.
pub data Listed { revision: Int, team: Text, amount: Int?, activities: List<Text> }
pub Listed is Json { null_is_none = false }

// What a conflict or a failed replay says of the accepted edits behind it.
pub data Listing is Json { edits: List<Listed>, has_more_edits: Bool }

// As in "2 power: save, 1 imaging: photo". An edit that has an amount is shown as
// "1 imaging: scan (500)".
fn Listing.describe(self) -> Text {
  shown = @edits.map(it => {
    amount = it.amount.map(amount => " ({amount})") else ""
    "{it.revision} {it.team}: {it.activities.join(" ")}{amount}"
  })

  shown.join(", ")
}

pub fn edits_behind(reply: Reply) -> Text { json.decode<Listing>(reply.body).describe() }

// `part` is the equipment or the resource that failed, and `failure` is that whole field's JSON.
pub data FailedReplay {
  kind: Text,
  part: Text,
  at: Int,
  level: Int?,
  since: Int?,
  failure: Text,
  in_this_edit: List<Text>,
  listing: Listing,
}

pub fn FailedReplay.new(reply: Reply) -> FailedReplay {
  expect refusal(reply) == "409 replay_failed"
  body = json.parse(reply.body)
  failure = body.at("failure")
  FailedReplay {
    kind: failure.at("kind").text(),
    part: failure.at("equipment").opt_text() else failure.at("resource").text(),
    at: failure.at("at").int(),
    level: failure.at("level").opt_int(),
    since: failure.at("since").opt_int(),
    failure: reply.json_at("failure"),
    in_this_edit: body.at("in_this_edit").decode<List<Text>>(),
    listing: body.root().decode<Listing>(),
  }
}

// Describes a failed replay, and what's behind it, as in
// `too_low at 31: 90000 since 0 ["drain"] 1 imaging: scan (500)`. If the list of edits isn't whole,
// it ends with "and more".
pub fn failed_replay(reply: Reply) -> Text {
  FailedReplay { kind, at, level, since, in_this_edit, listing, .. } = FailedReplay(reply)
  var words = "{kind} at {at}"
  if level is some(it) { words += ": {it}" }
  if since is some(it) { words += " since {it}" }
  words += " {json.encode(in_this_edit)}"
  if not listing.edits.is_empty() { words += " {listing.describe()}" }
  if listing.has_more_edits { words += " and more" }
  words
}
