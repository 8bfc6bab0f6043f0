// Which uploads are accepted, and what is kept of them.
import multipart
import tasks
import server/db
import server/scenarios { Reply, TestClient, anonymous, becomes_true, wait }
import server/test_db
import ../access
import ../main { with_server }
import ../sounds { dialed, mono_file, one_key, plain_call, silence, with_size }
import ./steps {
  add_line, add_recording, form_of, id_of, path_of, post_form, replace_stored_audio, result_of,
  send_file, send_form, sign_up,
}

with main

fn is_refusal(reply: Reply, field: Str, reason: Str) -> Bool {
  reply.status() == 400 and reply.text_at("field") == field and reply.contains(reason)
}

// Each part has the end of its content-disposition, and its content. The library won't write these.
fn send_raw_form(tester: TestClient, line: Str, parts: [(Str, [u8])]) -> Reply {
  body = parts.flat_map(((names, content)) => concat([
    "--b\r\ncontent-disposition: form-data; {names}\r\n\r\n",
    content,
    "\r\n",
  ]))
  tester.with_header("content-type", "multipart/form-data; boundary=b")
    .call_with_bytes("POST", "{line}/recordings", concat([body, "--b--\r\n"]))
}

test "recordings are listed newest first, and are deleted with their audio" {
  with_server(() => {
    ann = sign_up("ann")
    (sales, support) = (add_line(ann, "Sales"), add_line(ann, "Support"))
    first = add_recording(ann, sales, dialed("12"), "12")
    _ = add_recording(ann, support, dialed("3"), "")
    expect ann.get(first).text_at("name") == "ann.wav"
      and ann.get(first).int_at("duration_ms") == 240
    expect ann.get("/recordings").text_at("items.1.expected") == "12"
    expect ann.get("/recordings?line_id={ann.get(sales).int_at("id")}").int_at("items.size") == 1

    expect ann.delete(sales).status() == 409
    expect ann.delete(first).status() == 204 and ann.get(first).status() == 404
    expect ann.delete(sales).status() == 204
    expect test_db.rows("select recording_id from audio_file").size == 1
  })
}

test "a bad upload is refused with the reason, and nothing is kept" {
  with_server(() => {
    (ann, good) = (sign_up("ann"), mono_file(dialed("1")))
    line = add_line(ann)
    (file, label) =
      (multipart.Part.file("file", "a.wav", "", good), multipart.Part.field("expected", "1"))
    for (reply, reason) in [
      (send_form(ann, line, [file]), "expected: is needed"),
      (send_form(ann, line, [label]), "file: is needed"),
      (send_form(ann, line, [file, label, :field("channel", "2")]), "channel: has to be"),
      (send_form(ann, line, [file, label, :field("channel", "0")]), "channel: has to be"),
      (send_form(ann, line, [:file("file", "x".repeat(256), "", good), label]), "file: has a name"),
      (send_file(ann, line, good, "1-2"), "expected: has to be"),
      (send_file(ann, line, good, "1".repeat(10_001)), "expected: has to be"),
      (send_file(ann, line, "not a sound", "1"), "file: isn't a WAV file"),
      (send_file(ann, line, good[..100], "1"), "file: is cut short"),
    ] {
      expect reply.status() == 400 and reply.contains(reason)
    }

    expect send_file(sign_up("bob"), line, good, "1").status() == 404
    expect send_file(anonymous(), line, good, "1").status() == 401
    expect test_db.rows("select id from recording").is_empty()
  })
}

test "a file that's sent without a name is refused in plain words" {
  with_server(() => {
    ann = sign_up("ann")
    line = add_line(ann)
    for names in [`name="file"; filename=""`, `name="file"`] {
      // The second is what curl sends if its @ is left out.
      for content in [mono_file(plain_call()), copy "call.wav".bytes] {
        reply = send_raw_form(ann, line, [(names, content), (`name="expected"`, "42#")])
        expect reply.status() == 400 and reply.text_at("field") == "file"
        expect reply.text_at("error") == "file: has to be sent as a file, with a file name"
      }
    }
  })
}

test "any other field that isn't text is refused in plain words" {
  with_server(() => {
    (ann, file) = (sign_up("ann"), mono_file(plain_call()))
    line = add_line(ann)
    for field in ["expected", "channel", "unknown"] {
      reply = send_raw_form(ann, line, [
        (`name="file"; filename="a.wav"`, file),
        ("name=\"{field}\"", [0xff]),
      ])
      expect reply.status() == 400 and reply.text_at("field") == field
      expect reply.text_at("error") == "{field}: isn't valid text"
    }
  })
}

test "a file whose header leaves out part of it is refused, and nothing is kept" {
  (longer, plain) = (mono_file(silence(120) + dialed("42#9", ms: 120)), mono_file(plain_call()))
  with_server(() => {
    ann = sign_up("ann")
    line = add_line(ann)
    for file in [
      with_size(longer, 40, 13_440),
      with_size(with_size(longer, 40, 13_440), 4, 13_476),
      with_size(longer, 40, 0),
      plain + mono_file(silence(120) + one_key('9')),
      plain + List.filled(257, u8(0xff)),
    ] {
      expect is_refusal(
        send_file(ann, line, file, "42#"),
        "file",
        "size leaves out part of the file",
      )
    }

    expect test_db.rows("select id from recording").is_empty()
    streamed = send_file(ann, line, with_size(longer, 40, 0xffff_ffff), "42#")
    expect result_of(ann, path_of(streamed)).text_at("heard") == "42#9"
  })
}

test "a file may end with a tag, a little else, or zeros" {
  with_server(() => {
    ann = sign_up("ann")
    line = add_line(ann)
    for rest in [
      sounds.chunk("LIST", [7; 1_000]),
      List.filled(256, u8(0xff)),
      List.filled(4_096, u8(0)),
    ] {
      added = send_file(ann, line, mono_file(plain_call()) + rest, "42#")
      report = result_of(ann, path_of(added))
      expect report.int_at("duration_ms") == 840 and report.text_at("heard") == "42#"
    }
  })
}

test "a recording that was kept with a wrong size in its header can still be rerun" {
  with_server(() => {
    ann = sign_up("ann")
    recording = add_recording(ann, add_line(ann), plain_call(), "42#")
    replace_stored_audio("ann", with_size(mono_file(plain_call() + one_key('9')), 40, 13_440))
    expect ann.post("{recording}/rerun", "").status() == 202
    expect result_of(ann, recording).text_at("heard") == "42#"
  })
}

test "two uploads at once can't both take the last of a tester's room" {
  with_server(() => {
    (ann, file) = (sign_up("ann"), mono_file(dialed("1")))
    line = add_line(ann)
    big = send_file(ann, line, file, "1").int_at("id")
    with db.Pool = db.new_pool(), db.Db = test_db.of_scene() {
      files = access.audio_files(test_db.owner(id_of("ann")))
      _ = db.must_change("update {files} set size_bytes = {(10 << 30) - file.size}")
    }

    expect tasks.map_index(2, _ => send_file(ann, line, file, "1").status()).sorted() == [201, 409]
    expect ann.delete("/recordings/{big}").status() == 204
    expect send_file(ann, line, file, "1").status() == 201
  })
}

test "a different upload under a used idempotency key isn't kept" {
  with_server(() => {
    ann = sign_up("ann")
    (line, with_key) = (add_line(ann), ann.with_header("idempotency-key", "k"))
    first = send_file(with_key, line, mono_file(plain_call()), "42#")
    expect first.status() == 201

    other = send_file(with_key, line, mono_file(silence(120) + dialed("99", ms: 120)), "99")
    expect other.status() == 409 and other.text_at("code") == "already_done"
    kept = ann.get("/recordings")
    expect kept.int_at("items.size") == 1 and kept.int_at("items.0.id") == first.int_at("id")
    expect kept.text_at("items.0.expected") == "42#"
  })
}

test "whatever fails, an upload that's retried is kept once and gets its result" {
  set_time_limit(5m)
  with_server(() => {
    ann = sign_up("ann")
    (line, with_key) = (add_line(ann), ann.with_header("idempotency-key", "k"))
    form = form_of([:file("file", "a.wav", "", mono_file(dialed("7"))), :field("expected", "7")])
    first = simulate(() => {
      reply = post_form(with_key, line, form)
      wait(1s)
      reply
    })

    // The library doesn't keep its reply to a form, so a repeat is only told that it was done.
    expect becomes_true(2m, () => ann.get("/recordings").end is :status(200))
    was_saved = ann.get("/recordings").int_at("items.size") == 1
    expect was_saved or first.end is not :status(201)
    again = post_form(with_key, line, form)
    expect if was_saved { again.text_at("code") == "already_done" } else { again.status() == 201 }
    expect ann.get("/recordings").int_at("items.size") == 1
    report = result_of(ann, "/recordings/{ann.get("/recordings").int_at("items.0.id")}")
    expect report.text_at("heard") == "7"
  })
}
