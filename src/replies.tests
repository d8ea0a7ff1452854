// Reads the server's refusals, for the tests to compare.
import json { Json }
import server/scenarios { Reply }

// The status and the code of a refusal, as in "409 name_taken".
pub fn refusal(reply: Reply) -> Text { "{reply.status()} {reply.text_at("error")}" }

// An accepted edit that a refusal lists.
pub data Listed { revision: Int, team: Text, amount: Int?, activities: List<Text> }
pub Listed is Json { null_is_none = false }

// What a conflict or a failed replay says of the accepted edits behind it.
pub data Listing is Json { edits: List<Listed>, has_more_edits: Bool }

// As in "2 power: save, 1 imaging: photo". An edit that has an amount is shown as
// "1 imaging: scan (500)".
fn Listing.describe(self) -> Text {
  shown = @edits.map(it => {
    amount = it.amount.map(amount => " ({amount})") else ""
    "{it.revision} {it.team}: {it.activities.join(" ")}{amount}"
  })

  shown.join(", ")
}

pub fn edits_behind(reply: Reply) -> Text { json.decode<Listing>(reply.body).describe() }

// `part` is the equipment or the resource that failed, and `failure` is that whole field's JSON.
pub data FailedReplay {
  kind: Text,
  part: Text,
  since: Int?,
  failure: Text,
  in_this_edit: List<Text>,
  listing: Listing,
}

pub fn FailedReplay.new(reply: Reply) -> FailedReplay {
  expect refusal(reply) == "409 replay_failed"
  body = json.parse(reply.body)
  failure = body.at("failure")
  FailedReplay {
    kind: failure.at("kind").text(),
    part: failure.at("equipment").opt_text() else failure.at("resource").text(),
    since: failure.at("since").opt_int(),
    failure: reply.json_at("failure"),
    in_this_edit: body.at("in_this_edit").decode<List<Text>>(),
    listing: body.root().decode<Listing>(),
  }
}
