// Crashes, power losses and failing disks.
import server/scenarios { becomes_true, kill, main_host, power_loss, set_disk_fault, start }
import ./client { add, extend, send, send_rows, with_rows, with_server }

with scenarios

type Change = add | extend | replace | remove

// What a client can see of the wells, without their handles. The check has no range, so it shows
// whether a well is ruled out by the envelope of an earlier survey.
fn view(plan: Str, on: Str) -> Text {
  wells = send("LIST", on).lines().filter_map(line => {
    [_, name, kind, depth] = line.words().list() else return none
    "{name} {kind} {depth}"
  })

  verdict = send("CHECK {plan} 0 0", on).lines().last() else ""
  "{wells.join(", ")}: {verdict}"
}

test "a well survives a power failure" {
  with_server(() => {
    _ = add("a drilled 0 0 0 0 0", "100 0 0")
    power_loss()
    start([])
    expect send_rows("ADD a planned 0 0 0 0 0", "5 0 0", on: "later") == "ERR name_taken"
  })
}

test "whatever fails, a well that got a handle is kept, and one that wasn't saved isn't" {
  with_server(() => {
    reply = simulate(() => send_rows("ADD a drilled 0 0 0 0 0", "100 0 0"))
    listing = send("LIST", on: "later")
    if reply.strip_prefix("OK ") is some(handle) {
      expect listing == "OK 1\n{handle} a drilled 100.000"
    } else if reply == "ERR not_saved" {
      expect listing == "OK 0"
    } else {
      expect listing == "OK 0" or listing.ends_with(" a drilled 100.000")
    }
  })
}

test "whatever fails, a change is kept if it was confirmed, and is never half made" {
  with_server(() => {
    plan = add("plan planned 0 20 0 0 0", "10 0 0")
    rig = add("rig drilled 0 0 5 0 0", "0 90 90 / 10 90 90")
    clear = "VERDICT clear conflict=0 near=0 distant=1 unchecked=0"
    conflict = "VERDICT conflict conflict=1 near=0 distant=0 unchecked=0"
    before = "plan planned 10.000, rig drilled 10.000: {clear}"
    (request, after) = match each(Change.all) {
      :add => (
        with_rows("ADD new drilled 0 20 0 0 0", "7 0 0"),
        "plan planned 10.000, rig drilled 10.000, new drilled 7.000: {conflict.replace("distant=0", "distant=1")}",
      )
      :extend => (
        with_rows("EXTEND {rig}", "15 90 90 / 25 90 90"),
        "plan planned 10.000, rig drilled 25.000: {conflict}",
      )
      :replace => (
        with_rows("REPLACE {rig} moved drilled 0 20 0 0 0", "8 0 0"),
        "plan planned 10.000, moved drilled 8.000: {conflict}",
      )
      :remove => ("REMOVE {rig}", "plan planned 10.000: {clear.replace("distant=1", "distant=0")}")
    }

    reply = simulate(() => send(request))
    seen = view(plan, on: "later")
    if reply.starts_with("OK") {
      expect seen == after
    } else if reply == "ERR not_saved" {
      expect seen == before
    } else {
      expect reply is "" | "ERR maybe_saved" and (seen == before or seen == after)
    }

    // What a client has seen stays true, even if a failed sync left bytes that weren't on the disk.
    expect extend(plan, "11 0 0", on: "later") == "OK"
    power_loss()
    start([])
    expect view(plan, on: "last") == seen.replace("plan planned 10.000", "plan planned 11.000")
  })
}

test "whatever fails, an extension can be sent again, and it's kept once that gets OK" {
  with_server(() => {
    rig = add("rig drilled 0 0 0 0 0", "10 0 0")
    _ = simulate(() => extend(rig, "10 0 0 / 15 0 0"))
    expect extend(rig, "10 0 0 / 15 0 0", on: "later") == "OK"
    power_loss()
    start([])
    expect send("LIST", on: "last") == "OK 1\n{rig} rig drilled 15.000"
  })
}

// ## A full disk

test "a full disk refuses every change, and checks go on" {
  with_server(() => {
    plan = add("plan planned 0 20 0 0 0", "10 0 0")
    rig = add("rig drilled 0 0 0 0 0", "10 0 0")
    before = view(plan, on: "planner")
    set_disk_fault(:full)
    for request in [
      with_rows("ADD new drilled 0 20 0 0 0", "7 0 0"),
      with_rows("EXTEND {rig}", "15 0 0"),
      with_rows("REPLACE {rig} rig drilled 0 20 0 0 0", "8 0 0"),
      "REMOVE {rig}",
    ] {
      expect send(request) == "ERR not_saved"
      expect view(plan, on: "planner") == before
    }

    set_disk_fault(:ok)
    expect becomes_true(1m, () => extend(rig, "15 0 0") == "OK")
  })
}

test "an extension with nothing new gets OK from a disk that's only full" {
  with_server(() => {
    rig = add("rig drilled 0 0 0 0 0", "10 0 0")
    set_disk_fault(:full)
    for _ in 0..2 { expect extend(rig, "10 0 0 / 15 0 0") == "ERR not_saved" }
    expect extend(rig, "10 0 0") == "OK"
    expect extend(rig, "") == "OK"
  })
}

// ## A sync that fails

test "a change whose sync fails isn't said to be unsaved, since it may turn up later" {
  with_server(() => {
    rig = add("rig drilled 0 0 0 0 0", "10 0 0")
    set_disk_fault(:error)
    expect extend(rig, "15 0 0") == "ERR maybe_saved"
  })
}

// After `working` more writes, syncs and truncations, this many fail. So a change whose sync fails
// can't be taken out of the log.
fn break_disk(working: Int, failing: Size = 1000) {
  main_host().edit_disk(disk => {
    disk.failing_changes = List.filled_by(failing, i => if i == 0 { working } else { 0 })
  })
}

fn mend_disk() { main_host().edit_disk(disk => disk.failing_changes.clear()) }

test "an extension isn't confirmed while a change that may have been saved could undo it" {
  with_server(() => {
    plan = add("plan planned 0 0 0 0.3 2", "0 0 0 / 1000 90 90 / 2000 90 90")
    (header, rows) =
      ("rig drilled -6 1300 0 0.3 2", "200 0 0 / 400 0 0 / 620 0 0 / 650 0 0 / 680 0 0")
    rig = add(header, rows)
    conflict = send("CHECK {plan} 5 50")
    expect conflict.contains("APPROACH rig conflict clearance=0.770 ")

    break_disk(working: 1)
    expect send(each(with_rows("REPLACE {rig} {header}", "200 0 0 / 400 0 0"), "REMOVE {rig}"))
      == "ERR maybe_saved"
    is_mended = each(false, true)
    if is_mended { mend_disk() }
    expect extend("{rig} {each("", "tied")}", rows)
      == if is_mended { "OK" } else { "ERR not_saved" }
    kill()
    mend_disk()
    start([])
    if is_mended {
      expect send("LIST", on: "later").ends_with(" rig drilled 680.000")
      expect send("CHECK {plan} 5 50", on: "later") == conflict
    }
  })
}

test "however the disk fails, an earlier change never undoes one that was confirmed" {
  with_server(() => {
    rig = add("rig drilled 0 0 0 0 0", "10 0 0 / 20 0 0")
    requests: List<Text> = [
      "REMOVE {rig}",
      with_rows("REPLACE {rig} rig drilled 0 0 0 0 0", "10 0 0"),
      with_rows("EXTEND {rig}", "30 0 0"),

      // These leave the well as it was.
      with_rows("REPLACE {rig} rig drilled 0 0 0 0 0", "10 0 0 / 20 0 0"),
      with_rows("EXTEND {rig} tied", "20 0 0"),
      with_rows("EXTEND {rig}", ""),
    ]

    // A sync that fails may still have put the change on the disk.
    main_host().edit_disk(disk => { disk.false_sync_failures = 1 })
    break_disk(working: each(0, 1), failing: each(1, 2, 1000))
    _ = send(requests[each(0..3)])
    reply = send(requests[each(0..6)])
    confirmed = send("LIST")
    if each(false, true) { power_loss() } else { kill() }
    mend_disk()
    start([])
    if reply == "OK" { expect send("LIST", on: "later") == confirmed }
  })
}
