// How a connection ends: the time limits, and a shutdown.
import server/scenarios { checkpoint, send_sigterm, wait, write_bytes }
import /src/main { with_server }
import ./client { close_school, code_of, exchange, receive, replan, send, status_call }
import ./schools { open_elm_with_lab_changed, plan_empty, plan_large, status_with_lab_changed }

with scenarios

// Sends calls, and reads their replies after a pause. Returns the last of them.
fn send_and_pause(calls: Str, pause: Duration) -> Text {
  first = write_bytes("a", "{calls}\n", 0s)
  wait(pause)
  rest = write_bytes("a", "", 1s)
  concat([first.bytes(), rest.bytes()]).utf8_lossy().lines().last() else panic("a call is answered")
}

fn expect_idle_in_30_minutes() {
  wait(29m + 55s, jumps: 5)
  expect receive("a") == []
  wait(10s)
  expect code_of(receive("a")) == "idle"
}

test "idle comes 30 minutes after my last line, even a blank one, whether or not I have called" {
  first = each(plan_empty("pine"), "")
  blank_lines = each<List<Str>>([], ["", " \t"])
  with_server(() => {
    expect send("a", first).is_empty() == first.is_empty()
    for line in blank_lines {
      wait(29m + 55s, jumps: 5)
      expect send("a", line) == []
    }

    expect_idle_in_30_minutes()
  })
}

test "idle comes 30 minutes after my last plan's end, or after a line that's later" {
  calls = each(plan_large("yew"), replan("pine"), "{replan("pine")}\n{plan_large("yew")}\nhello")
  pause = each(0s, 55s)
  later = each<Str?>(none, "", "hello", close_school("ash"), status_call("elm"))
  with_server(() => {
    open_elm_with_lab_changed()
    _ = send("a", plan_large("pine"))
    wait(10m, jumps: 5)
    expect send_and_pause(calls, pause).starts_with(`{"reply":"done"`)
    if later is some(line) {
      wait(29m + 55s, jumps: 5)
      reply = write_bytes("a", "{line}\n", 1s)
      expect not reply.is_closed()
      if line == status_call("elm") {
        expect reply.bytes().utf8_lossy().lines() == [status_with_lab_changed]
      }
    }

    expect_idle_in_30_minutes()
  })
}

test "a client that stops partway through a line is dropped after a minute" {
  with_server(() => {
    _ = send("a", plan_empty("pine"))
    _ = exchange("a", `{"call":`)
    wait(55s)
    expect not write_bytes("a", "", 1s).is_closed()
    wait(10s)
    expect write_bytes("a", "", 1s).is_closed()
  })
}

test "a line that never pauses for a minute has five minutes to arrive" {
  with_server(() => {
    _ = send("a", plan_empty("pine"))
    for _ in 0..6 {
      expect exchange("a", " ") == []
      wait(48s)
    }

    expect exchange("a", " ") == []
    wait(10s)
    expect code_of(receive("a")) == "idle"
  })
}

test "a client that stops reading is dropped after a minute" {
  with_server(() => {
    call = plan_large("pine")
    for (pause, gets_plan) in [(55s, true), (65s, false)] {
      first = write_bytes("{pause}", "{call}\n", 0s)
      wait(pause)
      rest = write_bytes("{pause}", "", 1s)
      expect concat([first.bytes(), rest.bytes()]).contains(`"reply":"done"`) == gets_plan
      expect rest.is_closed() != gets_plan
    }
  })
}

test "a shutdown doesn't wait for an idle client" {
  with_server(() => {
    _ = send("a", plan_empty("pine"))
    since = checkpoint()
    send_sigterm()
    expect since.exit_codes() == [0]
    elapsed_ms = checkpoint().at - since.at
    expect elapsed_ms < 1000
    expect receive("a")[0].contains(`"code":"shutting_down"`)
  })
}
