// The calls and the replies. Each is one line of JSON, and a reply has the id of its call.
import format
import json { Json }
import ./radio { Channel, Width }
import ./school { ChangeLimit, Description, Name, Objection }

pub type Call =
  | plan(PlanCall)
  | replan(ReplanCall)
  | score(ScoreCall)
  | apply(ChangesCall)
  | try_changes(ChangesCall)
  | status(SchoolCall)
  | limit(LimitCall)
  | close(SchoolCall)

pub Call is Json {
  tag = :member("call")
  try_changes as "try"
}

pub data PlanCall { id: Int, school: Name, description: format.Flat<Description> }
pub data ReplanCall { id: Int, school: Name, keep: List<Name> = [] }
pub data ScoreCall { id: Int, school: Name, point: Name, channel: Channel, width: Width? }
pub data LimitCall { id: Int, school: Name, max_changes: ChangeLimit }
pub data SchoolCall { id: Int, school: Name }

pub data ChangesCall {
  id: Int,
  school: Name,
  changes: List<WantedSetting>,
  even_if_worse: Bool = false,
}

pub data WantedSetting { point: Name, channel: Channel, width: Width? }

pub type Reply =
  | opened(Opened)
  | cluster(ClusterPlan)
  | done(Done)
  | scored(Scored)
  | applied(Applied)
  | tried(Tried)
  | status(Status)
  | limited(Limited)
  | closed(Closed)
  | error(Refusal)

pub Reply is Json { tag = :member("reply") }

pub data Opened { id: Int, score: Int, clusters: Int }

// `before` and `after` count the measurements that involve the cluster's points.
pub data ClusterPlan {
  id: Int,
  points: List<Name>,
  before: Int,
  after: Int,
  changes: List<NewSetting>,
}

pub data NewSetting { point: Name, channel: Channel, width: Width }

// `not_allowed` names the unpinned points that are left on settings that aren't allowed.
pub data Done { id: Int, before: Int, after: Int, changed: Int, not_allowed: List<Text> }

pub data Scored { id: Int, before: Int, after: Int, objection: Objection? }
pub data Applied { id: Int, before: Int, after: Int, left: Int }
pub data Tried { id: Int, before: Int, after: Int, left: Int, objection: Objection? }
pub data Status { id: Int, before: Int, after: Int, left: Int, changes: List<NewSetting> }
pub data Limited { id: Int, left: Int }
pub data Closed { id: Int }

// A refusal has no id if it's for a line that isn't a call, or if it says why a connection ends.
pub data Refusal { id: Int?, code: Code, message: Text }

pub type Code =
  | invalid
  | unknown_school
  | too_many_schools
  | pinned
  | not_allowed
  | over_limit
  | worse
  | canceled
  | too_long
  | full
  | idle
  | shutting_down

data Envelope is Json { id: Int }

// Unknown fields are refused, or a misspelled "pinned" would leave its point free to change.
pub fn parse(line: [u8]) -> Call fails Refusal {
  json.decode_strict<Call>(line) catch e {
    fail Refusal { id: find_id(line), code: :invalid, message: explain(e) }
  }
}

// The decoder lists the bands without their quotes, so they'd look like numbers.
fn explain(mistake: json.Error) -> Text {
  if mistake.path.ends_with(".band") and mistake.has_wrong_form() and mistake.cause != :missing {
    return json.quote(mistake.path) + `: must be "2.4", "5" or "6" with the quotes`
  }

  "{mistake}"
}

pub fn short_of_memory(id: Int) -> Refusal {
  Refusal { id, code: :full, message: "the server is short of memory" }
}

// `point` is the first in the list that the objection fits, if it's an objection to a point.
pub fn objected(id: Int, objection: Objection, point: Str?) -> Refusal {
  claim result.id == id and result.code.name == objection.name

  (code, reason) = match objection {
    :pinned => (Code.pinned, "a pinned point would move")
    :not_allowed => (Code.not_allowed, "a setting isn't allowed for its point")
    :over_limit => (Code.over_limit, "more points would be changed than max_changes")
    :worse => (Code.worse, "the score would be higher, and even_if_worse isn't true")
  }

  Refusal { id, code, message: if point is some(name) { "{reason}: {name}" } else { reason } }
}

pub fn find_id(line: [u8]) -> Int? { json.try_decode<Envelope>(try line.utf8())?.id }

pub fn Reply.line(self) -> Text { "{json.encode(self)}\n" }

pub fn lines(replies: [Reply]) -> Text { replies.map(reply => reply.line()).join("") }
