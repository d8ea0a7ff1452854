// Turns the model's values into requests, and the server's replies into the model's values.
import json
import ../helpers { client, submit }
import ../model { Item, Items, Job, Modes, Step }
import ../replies { FailedReplay, Listing, refusal }
import ./world { Proposal }

fn fields(job: Job) -> Text {
  modes = [("requires", job.needs), ("on_start", job.on_start), ("on_end", job.on_end)]
  named = modes.map(((field, chosen)) => "\"{field}\":{json.encode(chosen)}")
  rates = job.rates.map((resource, rate) => "\"{resource}_rate\":{rate}")
  (named + rates + ["\"tapers\":{job.tapers}"]).join(",")
}

fn step_json(step: Step) -> Text {
  match step {
    :add(name, start, job) => helpers.add(name, start, job.duration, fields(job))
    :move(name, start) => helpers.move(name, start)
    :delay(name, by) => helpers.delay(name, by)
    :revise(name, job) => helpers.revise(name, job.duration, fields(job))
    :remove(name) => helpers.remove(name)
    :link(name, target) => helpers.link(name, target)
    :unlink(name) => helpers.unlink(name)
  }
}

// The server's reply to an edit.
pub type Answer =
  | accepted(revision: Int, changed: List<Text>)
  | conflict(Listing)
  | refused(status: Int, code: Text, activity: Text)
  | failed(FailedReplay)

// As in "frozen" or "clash of radio".
pub fn Answer.kind(self) -> Text {
  match self {
    :accepted(_, _) => "accepted"
    :conflict(_) => "conflict"
    :refused(_, code, _) => code
    :failed(reply) => "{reply.kind} of {reply.part}"
  }
}

pub fn send(proposal: Proposal) -> Answer {
  reply = submit(proposal.team, proposal.steps.map(step_json), proposal.base)
  if reply.status() == 201 {
    body = json.parse(reply.body)
    changed = body.at("changes").items().map(it => it.at("name").text())
    return :accepted(body.at("revision").int(), changed)
  }

  match refusal(reply) {
    "409 conflict" => :conflict(json.decode<Listing>(reply.body))
    "409 replay_failed" => :failed(FailedReplay(reply))
    else => :refused(reply.status(), reply.text_at("error"), reply.text_at("activity"))
  }
}

pub fn served_items() -> Items {
  var items = Map<Text, Item>()
  shown = json.parse(client("power").get("/plan").body)
  for it in shown.at("activities").items() {
    job = Job {
      duration: it.at("duration").int(),
      needs: it.at("requires").decode<Modes>(),
      on_start: it.at("on_start").decode<Modes>(),
      on_end: it.at("on_end").decode<Modes>(),
      rates: Map.of(["battery", "storage"], each => (Text(each), it.at("{each}_rate").int())),
      tapers: it.at("tapers").bool(),
    }

    (team, prepares) = (it.at("team").text(), it.at("prepares").opt_text())
    items[it.at("name").text()] = Item { team, start: it.at("start").int(), job, prepares }
  }

  items
}
