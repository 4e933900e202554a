// What the scenes use to write calls, send them and read their replies.
import json
import server/scenarios { write_bytes }

with scenarios

// Sends a line on the named connection, which stays open, and returns the lines that arrive.
pub fn send(connection: Str, line: Str) -> List<Text> { exchange(connection, "{line}\n") }

pub fn receive(connection: Str) -> List<Text> { exchange(connection, "") }

pub fn exchange(connection: Str, text: Str) -> List<Text> {
  write_bytes(connection, text, 1s).bytes().utf8_lossy().lines().map(line => copy line)
}

pub fn score(school: Str, point: Str, channel: Int) -> Text {
  `{"call":"score","id":9,"school":"`
    + school
    + `","point":"`
    + point
    + `","channel":`
    + "{channel}}"
}

// Writes a list such as "lab 6, hall 46/40" as JSON. The lab has no width there.
pub fn changes(list: Str) -> Text {
  entries = list.split(',').filter(entry => not entry.is_empty()).map(entry => {
    [name, setting] = entry.words().list() else panic("an entry is a name and a setting")
    `{"point":"` + name + `","channel":` + setting.replace("/", `,"width":`) + "}"
  })

  `"changes":[` + entries.join(",") + "]"
}

pub fn apply(school: Str, list: Str) -> Text {
  `{"call":"apply","id":2,"school":"` + school + `",` + changes(list) + "}"
}

pub fn even_if_worse(call: Str) -> Text { call.trim_suffix("}") + `,"even_if_worse":true}` }

pub fn try_changes(school: Str, list: Str) -> Text { apply(school, list).replace("apply", "try") }

pub fn replan(school: Str) -> Text { `{"call":"replan","id":3,"school":"` + school + `"}` }

pub fn keeping(name: Str, call: Str) -> Text { call.trim_suffix("}") + `,"keep":["` + name + `"]}` }

pub fn limit(school: Str, max_changes: Str) -> Text {
  `{"call":"limit","id":4,"school":"` + school + `","max_changes":` + max_changes + "}"
}

pub fn close_school(school: Str) -> Text { `{"call":"close","id":5,"school":"` + school + `"}` }

pub fn status_call(school: Str) -> Text { `{"call":"status","id":2,"school":"` + school + `"}` }

// Asks on connection "a".
pub fn status_of(school: Str) -> List<Text> { send("a", status_call(school)) }

// The start of a reply, up to its `left`.
pub fn totals(reply: Str, before: Int, after: Int, left: Int) -> Text {
  "\{\"reply\":\"{reply}\",\"id\":2,\"before\":{before},\"after\":{after},\"left\":{left}"
}

pub fn applied(before: Int, after: Int, left: Int) -> Text {
  totals("applied", before, after, left) + "}"
}

pub fn status(before: Int, after: Int, left: Int, list: Str) -> Text {
  "{totals("status", before, after, left)},{changes(list)}}"
}

pub fn limited(left: Int) -> Text { `{"reply":"limited","id":4,"left":` + "{left}}" }

// The kind and the id of each reply, as in "done 1".
pub fn outline(replies: [Text]) -> List<Text> {
  replies.map(line => {
    reply = json.parse(line)
    "{reply.at("reply").text()} {reply.at("id").int()}"
  })
}

// The code of the only reply.
pub fn code_of(replies: [Text]) -> Text {
  [line] = replies else panic("there should be one reply")
  json.parse(line).at("code").text()
}

// Whether the only reply refuses the call with this id as invalid.
pub fn is_invalid(replies: [Text], id: Int) -> Bool {
  outline(replies) == ["error {id}"] and code_of(replies) == "invalid"
}

pub fn message_of(replies: [Text]) -> Text { json.parse(replies[0]).at("message").text() }
