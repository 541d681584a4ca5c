// Examples of setting, listing and removing targets, on the real server.
import json
import server/scenarios { anonymous }
import ./scenes {
  during, expect_refused, get, post, restart, set_target, verdicts, with_server, yesterday,
}

with scenarios

test "a target is set, replaced and removed" {
  with_server(() => {
    expect set_target("web", "99", "300").status() == 201
    expect set_target("web", "99.9", "0.5", `["web-*","db"]`).status() == 200
    restart(:power_cut)
    expect get("/targets").body
      == `{"targets":[{"name":"web","percentile":99.9,"limit_ms":0.5,"servers":["web-*","db"]}]}`

    expect anonymous().delete("/targets/web").status() == 204
    expect anonymous().delete("/targets/web").status() == 404
    expect get("/targets").int_at("targets.size") == 0
  })
}

test "names have up to 200 characters, and their case matters" {
  longest = "a".repeat(200)
  that_minute = during("10:00", "10:01")
  with_server(() => {
    for name in ["web", "Web", longest[..]] {
      expect set_target(name, "90", "300", `["web*"]`).status() == 201
    }

    listed = get("/targets")
    expect List.filled_by(3, at => listed.text_at("targets.{at}.name")) == ["Web", longest, "web"]
    for name in ["{longest}a", "a*"] { expect set_target(name, "90", "300").status() == 404 }
    expect set_target("..", "90", "300").status() == 400

    _ = post("web", yesterday("10:00"), "[100,500]", "[2,0,0]")
    _ = post("Web", yesterday("10:00"), "[100,500]", "[0,0,9]")
    expect verdicts(that_minute) == "met met met"
    judged = get("/verdicts?{that_minute}")
    for at in 0..3 {
      expect judged.json_at("verdicts.{at}.requests") == `{"at_least":2,"at_most":2}`
    }
  })
}

test "a malformed target is refused" {
  with_server(() => {
    expect_refused(set_target("web", "0", "300"), "percentile")
    expect_refused(set_target("web", "99", "-1"), "limit_ms")
    expect_refused(set_target("web", "99", "300", "[]"), "servers")
    expect_refused(set_target("web", "99", "300", `["a*b"]`), "servers[0]")
    long_names = json.encode(List.filled(101, "a".repeat(200)))
    expect_refused(set_target("web", "99", "300", long_names), "servers")
    expect_refused(set_target("web", "99", "300", json.encode(List.filled(1001, "a"))), "servers")
    expect get("/targets").json_at("targets") == "[]"
  })
}

test "at the quota, a target can be replaced but not added" {
  with_server(() => {
    for n in 0..1000 { expect set_target("t{n}", "99", "300").status() == 201 }
    expect set_target("another", "99", "300").text_at("error") == "too_many_targets"
    expect set_target("t0", "50", "300").status() == 200
  })
}
