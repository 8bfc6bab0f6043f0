// Compares the server with a plain list of recordings, through drawn sequences of actions.
import server/scenarios { Reply, kill, start, wait }
import ../main { with_server }
import ../sounds { dialed, silence }
import ../thresholds
import ./steps {
  add_line, add_recording, correct, has_empty_lists, has_no_lists, has_one_job_for_each_waiting,
  lower_threshold, result_of, sign_up,
}

with main

type Tester = ann | bob
type RecordingIndex = Int where 0 <= it < 3

// The keys that are dialed, and those that are expected.
table Sequence | text: Str {
  nothing      | ""
  one          | "1"
  twice        | "11"
  two          | "1#"
}

// A quiet recording is heard only by a line that's been tuned to be sensitive.
data LabeledCall { dialed: Sequence, expected: Sequence, is_quiet: Bool }

// A `RecordingIndex` may name the other tester's recording.
type Action =
  | upload(Tester, LabeledCall)
  | tune(Tester, is_sensitive: Bool)
  | rerun(Tester, RecordingIndex)
  | rerun_line(Tester)
  | correct(Tester, RecordingIndex, Sequence)
  | delete(Tester, RecordingIndex)
  | crash
  | pause

type Actions = List<Action> where it.size <= 12

data Kept {
  path: Text,
  owner: Tester,
  call: LabeledCall,
  run: Int,
  is_sensitive: Bool,
  // Its label has changed during this run.
  is_corrected: Bool = false,
}

fn Kept.heard(self) -> Str {
  if @call.is_quiet and not @is_sensitive { "" } else { @call.dialed.text }
}

fn Kept.begin_run(edit self, is_sensitive: Bool) {
  @run += 1
  @is_sensitive = is_sensitive
  @is_corrected = false
}

fn Kept.relabel(edit self, expected: Sequence) {
  if expected != @call.expected { @is_corrected = true }
  @call.expected = expected
}

// Applies the report's differences to its label.
fn mended_label(report: Reply) -> Text {
  var digits = report.text_at("expected").bytes.map(digit => "{Char(digit)}")
  for at in reverse 0..report.int_at("differences.size") {
    (kind, place) =
      (report.text_at("differences.{at}.kind"), report.int_at("differences.{at}.position") - 1)
    if kind != "extra" {
      expect digits.remove(place) == report.text_at("differences.{at}.expected")
    }

    if kind != "missing" {
      digits.insert(place, report.text_at("differences.{at}.heard"))
    }
  }

  digits.join("")
}

// Whenever it's read, a report is of the latest run and label, and has that run's result or none.
fn Kept.check(self, report: Reply) {
  expect report.int_at("run") == @run and report.text_at("expected") == @call.expected.text
  expect report.json_at("thresholds.min_level_db")
    == if @is_sensitive { "-55.00" } else { "-40.00" }
  if report.text_at("status") == "waiting" {
    expect report.json_at("heard") == "null"
      or (@is_corrected and report.text_at("heard") == @heard())
    expect report.json_at("is_flagged") == "null" and has_no_lists(report)
  } else {
    expect report.text_at("status") == "done" and report.text_at("heard") == @heard()
    expect report.json_at("is_flagged") == "{@heard() != @call.expected.text}"
    expect has_empty_lists(report) == (@heard() == @call.expected.text) and not has_no_lists(report)
    expect mended_label(report) == @heard()
  }
}

test "the server agrees with a plain list of recordings" (
  first: [LabeledCall; 2],
  actions: Actions,
) {
  set_time_limit(5m)
  with_server(() => {
    clients = [sign_up("ann"), sign_up("bob")]
    lines_of = clients[..].map(client => add_line(client))
    var model = List<Kept>(), is_sensitive = [false, false]
    openers: List<Action> = [:upload(:ann, first[0]), :upload(:bob, first[1])]
    for action in openers + actions {
      match action {
        :upload(owner, call) => {
          sound =
            silence(50) + dialed(call.dialed.text, db: if call.is_quiet { -50.0 } else { -12.0 })
          path = add_recording(clients[Int(owner)], lines_of[Int(owner)], sound, call.expected.text)
          model.push(Kept { path, owner, call, run: 1, is_sensitive: is_sensitive[Int(owner)] })
        }
        :tune(who, wanted) => {
          body = if wanted { lower_threshold } else { `{"thresholds":{"min_level_db":-40}}` }
          expect clients[Int(who)].patch(lines_of[Int(who)], body).status() == 200
          is_sensitive[Int(who)] = wanted
        }
        :rerun(who, pick) => if edit model.get(pick) is some(kept) {
          status = clients[Int(who)].post("{kept.path}/rerun", "").status()
          expect status == if kept.owner == who { 202 } else { 404 }
          if kept.owner == who { kept.begin_run(is_sensitive[Int(who)]) }
        }
        :rerun_line(who) => {
          expect clients[Int(who)].post("{lines_of[Int(who)]}/rerun", "").int_at("recordings")
            == model.count(kept => kept.owner == who)
          for edit kept in model {
            if kept.owner == who { kept.begin_run(is_sensitive[Int(who)]) }
          }
        }
        :correct(who, pick, expected) => if edit model.get(pick) is some(kept) {
          status = correct(clients[Int(who)], kept.path, expected.text).status()
          expect status == if kept.owner == who { 200 } else { 404 }
          if kept.owner == who { kept.relabel(expected) }
        }
        :delete(who, pick) => if model.get(pick) is some(kept) {
          expect clients[Int(who)].delete(kept.path).status()
            == if kept.owner == who { 204 } else { 404 }
          if kept.owner == who { model.remove(pick) }
        }
        :crash => {
          kill()
          start([])
        }
        :pause => wait(1s)
      }

      expect has_one_job_for_each_waiting()
      if action is :pause | :crash {
        for kept in model { kept.check(clients[Int(kept.owner)].get(kept.path)) }
      }
    }

    for kept in model { kept.check(result_of(clients[Int(kept.owner)], kept.path)) }
    for who in Tester.all {
      own = model.filter(kept => kept.owner == who)
      expect clients[Int(who)].get("/recordings").int_at("items.size") == own.size
      expect clients[Int(who)].get("/recordings?is_flagged=true").int_at("items.size")
        == own.count(kept => kept.heard() != kept.call.expected.text)
    }
  })
}
