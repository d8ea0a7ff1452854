// These tests run the real server on a simulated network, disk and clock.
import server/scenarios { TestClient, anonymous, as_user }

with scenarios

fn with_server(scene: fn()) {
  tokens = ["imaging", "power", "communications", "director"].map(name => "{name}:{token_of(name)}")
  scenarios.run(main, settings: ["TOKENS={tokens.join(",")}"], scene)
}

fn token_of(name: Str) -> Text { "token-of-{name}-for-tests" }

fn client(name: Str) -> TestClient {
  as_user(name).with_header("authorization", "Bearer {token_of(name)}")
}

test "the plan starts empty, and takes a token to read" {
  with_server(() => {
    expect client("imaging").get("/plan").json_at("activities") == "[]"
    expect client("director").get("/plan").status() == 200
    expect client("stranger").get("/plan").status() == 401
    expect anonymous().get("/plan").status() == 401
  })
}
