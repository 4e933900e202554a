// How a connection ends: the time limits, and a shutdown.
import server/scenarios { checkpoint, send_sigterm, wait, write_bytes }
import /src/main { with_server }
import ./client { close_school, code_of, exchange, outline, receive, replan, send }
import ./schools { has_just_lab_changed, open_elm_with_lab_changed, plan_empty, plan_large }

with scenarios

// Sends calls, and reads their replies after a pause. Returns the last of them.
fn send_and_pause(calls: Str, pause: Duration) -> Text {
  first = write_bytes("a", "{calls}\n", 0s)
  wait(pause)
  rest = write_bytes("a", "", 1s)
  concat([first.bytes(), rest.bytes()]).utf8_lossy().lines().last() else panic("a call is answered")
}

test "a silent client is told why it's dropped" {
  with_server(() => {
    _ = send("a", plan_empty("pine"))
    wait(29m, jumps: 5)
    expect receive("a") == []
    wait(2m, jumps: 5)
    expect receive("a")[0].contains(`"code":"idle"`)
  })
}

test "a client that has never called is dropped 30 minutes after its last line too" {
  with_server(() => {
    for _ in 0..2 {
      expect send("a", "") == []
      wait(29m + 55s, jumps: 5)
    }

    wait(10s)
    expect code_of(receive("a")) == "idle"
  })
}

test "a blank line starts the idle limit again" {
  with_server(() => {
    _ = send("a", plan_empty("pine"))
    for line in ["", " \t"] {
      wait(29m, jumps: 5)
      expect send("a", line) == []
    }

    wait(29m, jumps: 5)
    expect receive("a") == []
    wait(2m, jumps: 5)
    expect receive("a")[0].contains(`"code":"idle"`)
  })
}

test "the time that I wait for a plan doesn't count as idle" {
  with_server(() => {
    open_elm_with_lab_changed()
    expect outline([send_and_pause(plan_large("pine"), 55s)]) == ["done 1"]
    wait(29m + 30s, jumps: 5)
    expect has_just_lab_changed()
  })
}

test "idle comes 30 minutes after my last line or my last plan's end, whichever is later" {
  calls = each(plan_large("yew"), replan("pine"), "{replan("pine")}\n{plan_large("yew")}\nhello")
  pause = each(0s, 50s)
  later = each<Str?>(none, "", "hello", close_school("elm"))
  with_server(() => {
    _ = send("a", plan_large("pine"))
    wait(10m, jumps: 5)
    expect send_and_pause(calls, pause).starts_with(`{"reply":"done"`)
    if later is some(line) {
      wait(29m + 55s, jumps: 5)
      expect not write_bytes("a", "{line}\n", 1s).is_closed()
    }

    wait(29m + 55s, jumps: 5)
    expect receive("a") == []
    wait(10s)
    expect code_of(receive("a")) == "idle"
  })
}

test "a client that stops partway through a line is dropped after a minute" {
  with_server(() => {
    _ = send("a", plan_empty("pine"))
    _ = exchange("a", `{"call":`)
    wait(55s)
    expect not write_bytes("a", "", 1s).is_closed()
    wait(10s)
    expect write_bytes("a", "", 1s).is_closed()
  })
}

test "a line that never pauses for a minute has five minutes to arrive" {
  with_server(() => {
    _ = send("a", plan_empty("pine"))
    for _ in 0..6 {
      expect exchange("a", " ") == []
      wait(48s)
    }

    expect exchange("a", " ") == []
    wait(10s)
    expect code_of(receive("a")) == "idle"
  })
}

test "a client that stops reading is dropped after a minute" {
  with_server(() => {
    call = plan_large("pine")
    for (pause, gets_plan) in [(55s, true), (65s, false)] {
      first = write_bytes("{pause}", "{call}\n", 0s)
      wait(pause)
      rest = write_bytes("{pause}", "", 1s)
      expect concat([first.bytes(), rest.bytes()]).contains(`"reply":"done"`) == gets_plan
      expect rest.is_closed() != gets_plan
    }
  })
}

test "a shutdown doesn't wait for an idle client" {
  with_server(() => {
    _ = send("a", plan_empty("pine"))
    since = checkpoint()
    send_sigterm()
    expect since.exit_codes() == [0]
    elapsed_ms = checkpoint().at - since.at
    expect elapsed_ms < 1000
    expect receive("a")[0].contains(`"code":"shutting_down"`)
  })
}
