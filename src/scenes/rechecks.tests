// What a check reuses of earlier ones.
import server/scenarios
import ./client { add, extend, send, with_server }

with scenarios

// Returns what a check reused for each neighbor.
fn reuse_in(reply: Str) -> List<Text> {
  reply.lines().filter_map(line => {
    ["APPROACH" | "FACTOR", name, _, _, _, _, _, reused] = line.words().list() else return none
    "{name} {reused}"
  })
}

test "a recheck redoes only what a new survey changes" {
  with_server(() => {
    plan = add("plan planned 0 0 0 0 2", "1000 0 0")
    a = add("a drilled 20 0 0 0 2", "500 0 0")
    _ = add("b drilled 40 0 0 0 2", "2000 0 0")
    request = "CHECK {plan} 5 50"
    expect reuse_in(send(request)) == ["a reused=nothing", "b reused=nothing"]
    expect extend(a, "530 0 0", on: "rig") == "OK"
    expect reuse_in(send(request)) == ["a reused=upper", "b reused=all"]
    expect extend(plan, "1030 0 0") == "OK"
    expect reuse_in(send(request)) == ["a reused=upper", "b reused=upper"]

    // Another well that takes over a name doesn't inherit its answers.
    expect send("REMOVE {a}") == "OK"
    _ = add("a drilled 3 0 0 0 2", "500 0 0 / 530 0 0")
    expect send(request).contains("APPROACH a conflict")
  })
}

test "a SEPARATION builds on the last with its numbers, whatever was asked in between" {
  with_server(() => {
    plan = add("plan planned 0 0 0 0.5 4", "1000 0 0")
    a = add("a drilled 5 0 0 0.5 4", "500 0 0")
    _ = add("b drilled 30 0 0 0.5 4", "2000 0 0")
    requests: List<Text> = [
      "SEPARATION {plan} 1.5 5",
      "CHECK {plan} 1.5 50",
      "SEPARATION {plan} 2 5",
      "SEPARATION {plan} 1.5 5 333",
    ]
    for (extended, reused) in [
      ("", ["a reused=nothing", "b reused=nothing"]),
      ("", ["a reused=all", "b reused=all"]),
      (a[..], ["a reused=upper", "b reused=all"]),
      (plan[..], ["a reused=upper", "b reused=upper"]),
    ] {
      if not extended.is_empty() { expect extend(extended, "1030 0 0") == "OK" }
      for request in requests {
        expect reuse_in(send(request)).join(", ") == reused.join(", ")
      }
    }
  })
}

test "a wider watch or range builds on a narrower one" {
  with_server(() => {
    plan = add("plan planned 0 0 0 1 0", "100 0 0")
    _ = add("a drilled 6.02 0 0 1 0", "100 0 0")
    _ = add("b drilled 20.02 0 0 1 0", "100 0 0")
    expect send("SEPARATION {plan} 1.5 5") == """
      CHECKING plan depth=100.000 neighbors=2 from=0.000
      FACTOR a near factor=3.000 distance=6.020 depth=5.000 neighbor_depth=5.000 reused=nothing
      VERDICT clear conflict=0 near=1 distant=1 unchecked=0 from=0.000
      """
    expect send("SEPARATION {plan} 1.5 12") == """
      CHECKING plan depth=100.000 neighbors=2 from=0.000
      FACTOR a near factor=3.000 distance=6.020 depth=5.000 neighbor_depth=5.000 reused=all
      FACTOR b near factor=10.000 distance=20.020 depth=5.000 neighbor_depth=5.000 reused=nothing
      VERDICT clear conflict=0 near=2 distant=0 unchecked=0 from=0.000
      """
    expect send("CHECK {plan} 1 10") == """
      CHECKING plan depth=100.000 neighbors=2
      APPROACH a near clearance=4.000 distance=6.020 depth=5.000 neighbor_depth=5.000 reused=nothing
      VERDICT clear conflict=0 near=1 distant=1 unchecked=0
      """
    expect send("CHECK {plan} 5 50") == """
      CHECKING plan depth=100.000 neighbors=2
      APPROACH a conflict clearance=4.000 distance=6.020 depth=5.000 neighbor_depth=5.000 reused=all
      APPROACH b near clearance=18.000 distance=20.020 depth=5.000 neighbor_depth=5.000 reused=nothing
      VERDICT conflict conflict=1 near=1 distant=0 unchecked=0
      """
  })
}
