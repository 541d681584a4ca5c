// Examples of setting, listing and removing targets, on the real server.
import json
import server/scenarios { anonymous }
import ./scenes { expect_refused, get, restart, set_target, with_server }

with scenarios

test "a target is set, replaced and removed" {
  with_server(() => {
    expect set_target("web", "99", "300").status() == 201
    expect set_target("web", "99.9", "0.5", `["web-*","db"]`).status() == 200
    restart(:power_cut)
    expect get("/targets").body
      == `{"targets":[{"name":"web","percentile":99.9,"limit_ms":0.5,"servers":["web-*","db"]}]}`

    expect anonymous().delete("/targets/web").status() == 204
    expect anonymous().delete("/targets/web").status() == 404
    expect get("/targets").int_at("targets.size") == 0
  })
}

test "a malformed target is refused" {
  with_server(() => {
    expect_refused(set_target("web", "0", "300"), "percentile")
    expect_refused(set_target("web", "99", "-1"), "limit_ms")
    expect_refused(set_target("web", "99", "300", "[]"), "servers")
    expect_refused(set_target("web", "99", "300", `["a*b"]`), "servers[0]")
    long_names = json.encode(List.filled(101, "a".repeat(200)))
    expect_refused(set_target("web", "99", "300", long_names), "servers")
  })
}

test "at the quota, a target can be replaced but not added" {
  with_server(() => {
    for n in 0..1000 { expect set_target("t{n}", "99", "300").status() == 201 }
    expect set_target("another", "99", "300").text_at("error") == "too_many_targets"
    expect set_target("t0", "50", "300").status() == 200
  })
}
