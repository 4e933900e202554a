// The schools that the scenes plan. Those that a helper opens are on connection "a".
import format
import json
import server/scenarios
import /src/protocol
import /src/samples
import ./client { applied, apply, send, status, status_of }

with scenarios

pub fn plan_empty(school: Str) -> Text {
  `{"call":"plan","id":1,"max_changes":0,"allowed":[],"points":[],"measurements":[],"school":"`
    + school
    + `"}`
}

// One cluster, the lab, which partly overlaps the pinned office.
pub fn plan_fir(id: Int, max_changes: Int = 1) -> Text {
  `{"call":"plan","school":"fir","allowed":[{"band":"2.4","channels":[1,6]}],"points":[`
    + `{"name":"office","band":"2.4","channel":1,"load":4,"pinned":true},`
    + `{"name":"lab","band":"2.4","channel":3,"load":25}],`
    + `"measurements":[{"point":"lab","hears":"office","dbm":-65}],`
    + "\"max_changes\":{max_changes},\"id\":{id}}"
}

// README.md's school, which has two clusters: the lab, and the hall with the stage.
pub const plan_elm = `{"call":"plan","id":1,"school":"elm","max_changes":2,`
  + `"allowed":[{"band":"2.4","channels":[1,6,11]},`
  + `{"band":"5","channels":[36,40,44,48],"widths":[20,40,80]}],`
  + `"points":[{"name":"office","band":"2.4","channel":1,"load":4,"pinned":true},`
  + `{"name":"lab","band":"2.4","channel":3,"load":25},`
  + `{"name":"hall","band":"5","channel":42,"width":80,"load":90},`
  + `{"name":"stage","band":"5","channel":38,"width":40,"load":9}],`
  + `"measurements":[{"point":"lab","hears":"office","dbm":-65},`
  + `{"point":"hall","hears":"stage","dbm":-55}]}`

// Only 2.4 GHz is allowed, so x and y can't change, though they have most of the interference.
pub const plan_ash = `{"call":"plan","id":1,"school":"ash","max_changes":2,`
  + `"allowed":[{"band":"2.4","channels":[1,6]}],"points":[`
  + `{"name":"a","band":"2.4","channel":1},{"name":"b","band":"2.4","channel":1},`
  + `{"name":"c","band":"2.4","channel":6,"pinned":true},{"name":"d","band":"2.4","channel":1},`
  + `{"name":"x","band":"5","channel":36,"load":30},`
  + `{"name":"y","band":"5","channel":36,"load":30}],"measurements":[`
  + `{"point":"a","hears":"d","dbm":-65},{"point":"b","hears":"d","dbm":-65},`
  + `{"point":"c","hears":"d","dbm":-85},{"point":"x","hears":"y","dbm":-55}]}`

// One cluster of four points, which can't be cleared with two changes.
pub const plan_oak = `{"call":"plan","id":1,"school":"oak","max_changes":2,`
  + `"allowed":[{"band":"2.4","channels":[1,6,11]}],"points":[`
  + `{"name":"p","band":"2.4","channel":11,"pinned":true},`
  + `{"name":"a","band":"2.4","channel":1},{"name":"b","band":"2.4","channel":1},`
  + `{"name":"c","band":"2.4","channel":1},{"name":"d","band":"2.4","channel":1}],"measurements":[`
  + `{"point":"a","hears":"b","dbm":-55},{"point":"a","hears":"p","dbm":-85},`
  + `{"point":"b","hears":"p","dbm":-65},{"point":"b","hears":"c","dbm":-90},`
  + `{"point":"c","hears":"d","dbm":-75},{"point":"c","hears":"p","dbm":-80},`
  + `{"point":"c","hears":"a","dbm":-92},{"point":"d","hears":"p","dbm":-88}]}`

// Point a is on channel 13, which isn't allowed, but any channel that's allowed scores worse.
pub const plan_box = `{"call":"plan","id":1,"school":"box","max_changes":1,`
  + `"allowed":[{"band":"2.4","channels":[1,6,11]}],"points":[`
  + `{"name":"a","band":"2.4","channel":13},{"name":"x","band":"2.4","channel":1,"pinned":true},`
  + `{"name":"y","band":"2.4","channel":6,"pinned":true},`
  + `{"name":"z","band":"2.4","channel":11,"pinned":true}],"measurements":[`
  + `{"point":"a","hears":"x","dbm":-60},{"point":"a","hears":"y","dbm":-60},`
  + `{"point":"a","hears":"z","dbm":-60}]}`

// The replies to this are more than the network holds, so its plan lasts until they're read.
pub fn plan_large(school: Str) -> Text {
  points = List.filled_by(1_000, i => samples.point("{i}".pad_start(64), 1))
  description = format.Flat(samples.describe(points, []))
  json.encode(protocol.Call.plan(protocol.PlanCall { id: 1, school, description }))
}

// A plan call for elm or oak, with this limit in place of 2.
pub fn allowing(max_changes: Str, call: Str) -> Text {
  call.replace(`"max_changes":2`, `"max_changes":` + max_changes)
}

// Plans elm, and applies the lab's cluster, which leaves one change to spare.
pub fn open_elm_with_lab_changed() {
  _ = send("a", plan_elm)
  expect send("a", apply("elm", "lab 6/20")) == [applied(170800, 160000, 1)]
}

pub const status_with_lab_changed = status(170800, 160000, 1, "lab 6/20")

// Whether elm is still as `open_elm_with_lab_changed` left it.
pub fn has_just_lab_changed() -> Bool { status_of("elm") == [status_with_lab_changed] }

// Plans elm, and applies both of its clusters, which leaves no change to spare.
pub fn open_elm_with_both_changes() {
  _ = send("a", plan_elm)
  expect send("a", apply("elm", "hall 46/40, lab 6/20")) == [applied(170800, 0, 0)]
}

pub const status_with_both_changes = status(170800, 0, 0, "lab 6/20, hall 46/40")

// Plans oak, and makes a change that the plan wouldn't.
pub fn open_oak_with_b_changed() {
  _ = send("a", plan_oak)
  expect send("a", apply("oak", "b 11")) == [applied(1496, 1166, 1)]
}
