// Turns the model's values into requests, and the server's replies into the model's values.
import json
import ../helpers { client }
import ../model { Item, Items, Job, Modes, Step }

fn fields(job: Job) -> Text {
  modes = [("requires", job.needs), ("on_start", job.on_start), ("on_end", job.on_end)]
  named = modes.map(((field, chosen)) => "\"{field}\":{json.encode(chosen)}")
  rates = job.rates.map((resource, rate) => "\"{resource}_rate\":{rate}")
  (named + rates + ["\"tapers\":{job.tapers}"]).join(",")
}

pub fn step_json(step: Step) -> Text {
  match step {
    :add(name, start, job) => helpers.add(name, start, job.duration, fields(job))
    :move(name, start) => helpers.move(name, start)
    :delay(name, by) => helpers.delay(name, by)
    :revise(name, job) => helpers.revise(name, job.duration, fields(job))
    :remove(name) => helpers.remove(name)
    :link(name, target) => helpers.link(name, target)
    :unlink(name) => helpers.unlink(name)
  }
}

pub fn served_items() -> Items {
  var items = Map<Text, Item>()
  shown = json.parse(client("power").get("/plan").body)
  for it in shown.at("activities").items() {
    job = Job {
      duration: it.at("duration").int(),
      needs: it.at("requires").decode<Modes>(),
      on_start: it.at("on_start").decode<Modes>(),
      on_end: it.at("on_end").decode<Modes>(),
      rates: Map.of(["battery", "storage"], each => (Text(each), it.at("{each}_rate").int())),
      tapers: it.at("tapers").bool(),
    }

    (team, prepares) = (it.at("team").text(), it.at("prepares").opt_text())
    items[it.at("name").text()] = Item { team, start: it.at("start").int(), job, prepares }
  }

  items
}
