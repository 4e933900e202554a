// Calls with mistakes in them, and lines that are blank, are marked or aren't calls.
import random { Rng }
import server/scenarios { close, write_bytes }
import /src/main { with_server }
import ./client {
  apply, close_school, is_invalid, limit, message_of, outline, replan, score, send, status_call,
}
import ./schools {
  has_just_lab_changed, open_elm_with_lab_changed, plan_elm, plan_empty, plan_fir,
  status_with_lab_changed,
}

with scenarios

const mark = "\u{feff}"

fn is_not_a_call(reply: Str) -> Bool { reply.starts_with(`{"reply":"error","code":"invalid",`) }

// A call or a blank line, with up to two slips in it. Some are long enough for a helper to parse.
fn random_line(edit rng: Rng) -> List<u8> {
  lines = [plan_elm, apply("elm", "hall 46/40"), limit("elm", "5"), close_school("elm"), " "]
  slips: List<List<u8>> = [[0], [0xe9], concat([mark]), concat(["NaN"]), ['"'], ['-'], ['['], ['}']]
  var line = copy lines[rng.below(lines.size)].bytes
  for _ in 0..rng.below(3) {
    at = rng.below(line.size + 1)
    line = match rng.below(4) {
      0 => copy line[..at]
      1 => concat([line[..at], line[min(at + 1, line.size)..]])
      else => concat([line[..at], slips[rng.below(slips.size)], line[at..]])
    }
  }

  if rng.chance(0.1) { line.grow_by(70_000, ' ') }
  concat([line, "\n"])
}

table Blank       | text: Str {
  space           | " "
  tab             | "\t"
  carriage_return | "\r"
}

test "a misspelled field is refused, and the connection carries on" {
  with_server(() => {
    point = `{"name":"a","band":"5","channel":36,"pined":true}`
    [refusal] = send("a", `{"call":"plan","id":7,"school":"pine","points":[` + point + "]}")
      else panic("there should be one reply")
    expect refusal.starts_with(`{"reply":"error","id":7,"code":"invalid"`)
    expect refusal.contains("points[0]") and refusal.contains("pined isn't allowed")
    expect send("a", plan_empty("pine"))[0].starts_with(`{"reply":"opened","id":1,`)
  })
}

test "an unknown call or a missing field is refused under its id" {
  with_server(() => {
    open_elm_with_lab_changed()
    expect is_invalid(send("a", `{"call":"undo","id":-7,"school":"elm"}`), id: -7)
    replies = send("a", plan_elm.replace(`"lab","band":"2.4"`, `"lab"`))
    expect is_invalid(replies, id: 1) and message_of(replies) == `"points[1].band": is needed`
    expect has_just_lab_changed()
  })
}

test "a band that's a number is told that it goes in quotes" {
  with_server(() => {
    open_elm_with_lab_changed()
    for (right, wrong, place) in [
      (`{"band":"5"`, `{"band":5`, "allowed[1].band"),
      (`"lab","band":"2.4"`, `"lab","band":2.4`, "points[1].band"),
    ] {
      replies = send("a", plan_elm.replace(right, wrong))
      expect is_invalid(replies, id: 1)
      expect [place, `"2.4"`, `"5"`, `"6"`].all(part => message_of(replies).contains(part))
    }

    expect has_just_lab_changed()
  })
}

test "whatever is wrong with a band, any value that its error shows is accepted as it's shown" {
  with_server(() => {
    for wrong in ["2.4", "5", "6", "6.0", "7", `"7"`, `"5GHz"`, `""`, "true", `["5"]`, `{"5":1}`] {
      call = plan_empty("pine").replace(`"allowed":[]`, `"allowed":[{"band":?,"channels":[]}]`)
      words = message_of(send("a", call.replace("?", wrong))).words().map(word => Text(word))
      shown = words.filter(word => word.bytes.any(byte => byte is '1'..='9'))
      expect shown.size == 3
      for value in shown {
        expect outline(send("a", call.replace("?", value.trim_suffix(","))))[0] == "opened 1"
      }
    }
  })
}

test "before a first call, a line that isn't one closes the connection" {
  with_server(() => {
    reply = write_bytes("a", "hello\n{plan_empty("pine")}\n", 1s)
    expect reply.bytes().starts_with(`{"reply":"error","code":"invalid"`)
    expect not reply.bytes().contains("opened")
    expect reply.is_closed()
  })
}

test "only a line with an id shows that a client makes calls, even if it's refused" {
  with_server(() => {
    for (first, is_call) in [(`{"id":7}`, true), (close_school("elm"), true), (mark, false)] {
      _ = send(first, first)
      reply = write_bytes(first, "hello\n", 1s)
      expect is_not_a_call(reply.bytes().utf8_lossy()) and reply.is_closed() != is_call
    }
  })
}

test "after a call, a line that isn't one gets invalid with no id, and nothing else happens" {
  with_server(() => {
    open_elm_with_lab_changed()
    (start, end) = plan_elm.cut_text("stage")
    for line in [
      concat([plan_elm.replace("-65", "NaN")]),
      concat([start, [0xe9], end else panic("elm has a stage")]),
      concat([`{"call":"status","id":"4","school":"elm"}`]),
      concat([plan_elm.trim_suffix("}")]),
      concat(["hello"]),
    ] {
      replies = write_bytes("a", concat([line, "\n"]), 1s).bytes().utf8_lossy()
      expect replies.lines() is [reply] and is_not_a_call(reply)
      expect has_just_lab_changed()
    }
  })
}

test "after a call, no mistake in a line costs a school, a change or a plan" (seed: u32) {
  var rng = random.new(seed)
  line = random_line(edit rng)
  is_blank = line.utf8_lossy().trim_prefix(mark).is_blank()
  with_server(() => {
    open_elm_with_lab_changed()
    alone = send("a", replan("elm"))
    sent = write_bytes("a", concat([replan("elm"), "\n", line]), 1s)
    replies = sent.bytes().utf8_lossy().lines().map(reply => Text(reply))
    own = replies.filter(reply => not alone.has(reply))
    expect own.is_empty() == is_blank and not sent.is_closed()

    // Some slips leave a call that's accepted.
    if own.all(reply => reply.starts_with(`{"reply":"error"`)) {
      expect own.size <= 1 and replies.filter(reply => alone.has(reply)) == alone
      expect has_just_lab_changed()
    }
  })
}

test "blank lines change no reply, whatever they have and wherever they come" (
  gaps: [List<List<Blank>>; 6],
) {
  calls = [
    plan_fir(1),
    score("fir", "lab", 6),
    plan_empty("pine"),
    score("fir", "gym", 6),
    plan_fir(2),
  ]
  var lines = List<Text>()
  for at, gap in gaps {
    for blanks in gap { lines.push(blanks.map(blank => blank.text).join("")) }
    if calls.get(at) is some(call) { lines.push(call) }
  }

  with_server(() => {
    expect lines.flat_map(line => send("a", line)) == calls.flat_map(call => send("b", call))

    // Here they arrive while a plan is being made.
    replies = send("c", lines.join("\n"))
    expect outline(replies.last_items(2)) == ["cluster 2", "done 2"]
    expect send("c", close_school("fir")) == [`{"reply":"closed","id":5}`]
  })
}

test "only spaces, tabs and carriage returns are blank" {
  with_server(() => {
    for byte in 0..=255 {
      if byte == '\n' { continue }
      reply = write_bytes("{byte}", [' ', u8(byte), ' ', '\n'], 1s)
      is_blank = byte is ' ' | '\t' | '\r'
      expect reply.bytes().is_empty() == is_blank and reply.is_closed() != is_blank
      close("{byte}")
    }
  })
}

test "a blank line doesn't excuse a later line that isn't a call" {
  with_server(() => {
    expect send("a", "") == []
    reply = write_bytes("a", "hello\n", 1s)
    expect reply.bytes().starts_with(`{"reply":"error","code":"invalid"`)
    expect reply.bytes().utf8_lossy().lines().size == 1 and reply.is_closed()
  })
}

test "a call may start with several byte-order marks, and end with a carriage return" {
  with_server(() => {
    open_elm_with_lab_changed()
    call = status_call("elm")
    for line in ["{mark}{mark}{call}", "{call}\r"] {
      expect send("a", line) == [status_with_lab_changed]
    }

    expect send("a", " {mark}{call}") is [reply] and is_not_a_call(reply)
    expect has_just_lab_changed()
  })
}

test "a mistake after a byte-order mark is refused under its id" {
  with_server(() => {
    open_elm_with_lab_changed()
    for (id, call) in [
      (6, `{"call":"limit","id":6,"school":"elm","max_changes":-1}`),
      (1, plan_elm.replace("pinned", "pined")[..]),
    ] {
      expect is_invalid(send("a", mark + call), id)
    }

    expect send("a", mark) == []
    expect has_just_lab_changed()
  })
}

test "any line that starts with a byte-order mark is treated as it is without" (seed: u32) {
  var rng = random.new(seed)
  lines = List.filled_by(4, _ => random_line(edit rng))
  with_server(() => {
    for line in lines {
      plain = write_bytes("a", line, 1s)
      marked = write_bytes("b", concat([mark, line]), 1s)
      expect marked.bytes() == plain.bytes() and marked.is_closed() == plain.is_closed()
    }
  })
}
