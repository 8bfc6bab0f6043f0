// Adding, tuning and deleting lines.
import json
import tasks
import ../main { with_server }
import ../thresholds { Thresholds }
import ./steps { add_line, sign_up }

with main

test "tuning a line changes only the thresholds that are sent" {
  with_server(() => {
    ann = sign_up("ann")
    added = ann.post("/lines", `{"name":"Sales","thresholds":{"min_level_db":-52.5}}`)
    line = "/lines/{added.int_at("id")}"
    expect ann.patch(line, `{"thresholds":{"min_blocks":5}}`).status() == 200

    tuned = Thresholds { min_level_db: -52.5, min_blocks: 5 }
    expect ann.get(line).json_at("thresholds") == json.encode(tuned)
    expect ann.get("/lines").text_at("items.0.name") == "Sales"
    expect ann.delete(line).status() == 204 and ann.get(line).status() == 404
  })
}

test "a threshold that's out of range or misspelled is refused by name" {
  with_server(() => {
    ann = sign_up("ann")
    line = add_line(ann)
    for (field, value) in [
      ("min_blocks", 0),
      ("min_level_db", 1),
      ("max_low_twist_db", -1),
      ("min_gap", 9),
    ] {
      refused = ann.patch(
        line,
        json.object().object("thresholds", json.object().put(field, value)).finish(),
      )
      expect refused.status() == 400 and refused.contains(field)
    }

    expect ann.get(line).json_at("thresholds") == json.encode(Thresholds {})
  })
}

test "a body of over 64 KiB is refused, and changes nothing" {
  body: Str = `{"thresholds":{"min_blocks":5}}`
  with_server(() => {
    ann = sign_up("ann")
    line = add_line(ann)
    for (size, status, min_blocks) in [(65_537, 413, 3), (65_536, 200, 5)] {
      expect ann.patch(line, body.pad_end(size)).status() == status
      expect ann.get(line).int_at("thresholds.min_blocks") == min_blocks
    }
  })
}

test "two changes to a line at once are both kept" {
  with_server(() => {
    ann = sign_up("ann")
    line = add_line(ann)
    _ = tasks.all(
      () => ann.patch(line, `{"thresholds":{"min_blocks":5}}`),
      () => ann.patch(line, `{"thresholds":{"min_gap_ms":30}}`),
    )
    expect ann.get(line).json_at("thresholds")
      == json.encode(Thresholds { min_blocks: 5, min_gap_ms: 30 })
  })
}

test "a line's name is unique for its tester" {
  with_server(() => {
    ann = sign_up("ann")
    (_, other) = (add_line(ann, "Sales"), add_line(ann, "Support"))
    expect ann.post("/lines", `{"name":"Sales"}`).status() == 409
    expect ann.patch(other, `{"name":"Sales"}`).status() == 409
    expect sign_up("bob").post("/lines", `{"name":"Sales"}`).status() == 201
  })
}
