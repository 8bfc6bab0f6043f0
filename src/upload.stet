// Checks the form that a recording is uploaded in.
import error
import multipart
import server/http
import ./keypad
import ./wav { Channel }

// That's over an hour of 16-bit telephone audio.
pub const max_form_bytes = 64 << 20

pub data Upload { name: Str, file: [u8], duration_ms: Int, channel: Channel?, expected: Str }

const send_as_file: Literal = "has to be sent as a file, with a file name"

// The library takes a part with no file name for text. If it isn't, its words are for a programmer.
pub fn read_form(sent: http.Later<multipart.Form>) -> multipart.Form {
  sent.read() catch e {
    field = error.field_of(e)
    if field.is_empty() or not "{e.reason}".contains("UTF-8") { fail e }
    fail refusal(field, if field == "file" { send_as_file } else { "isn't valid text" })
  }
}

pub fn from_form(form: multipart.Form) -> Upload {
  // What's kept is the tester's own label, and a file that a run can read, with its length and one
  // of its channels.
  claim if succeeds {
    form.fields.get("expected") is some(sent) and result.expected == sent
  }

  claim if succeeds {
    wav.parse(result.file) returns kept
      and result.duration_ms == kept.duration_ms()
      and (result.channel else 1) <= kept.format.channels
  }

  expected =
    form.fields.get("expected") else fail refusal("expected", "is needed, but may be empty")
  check_label(expected)

  file = form.file("file") else fail refusal(
    "file",
    if form.fields.get_all("file").is_empty() { "is needed" } else { send_as_file },
  )

  name = file.header.client_file_name[..]
  if name.char_count() > 255 { fail refusal("file", "has a name of over 255 characters") }
  audio = wav.parse_whole(file.content) catch e { fail refusal("file", e.message) }

  Upload {
    name,
    file: file.content,
    duration_ms: audio.duration_ms(),
    channel: chosen_channel(form.fields.get("channel") else "", audio.format),
    expected,
  }
}

pub fn check_label(expected: Str) {
  claim succeeds == keypad.is_sequence(expected)

  if not keypad.is_sequence(expected) {
    fail refusal("expected", "has to be at most 10,000 of 0 to 9, *, # and A to D")
  }
}

fn chosen_channel(field: Str, format: wav.Format) -> Channel? {
  if field.is_empty() { return none }
  if field.to_int() is some(number) and 1 <= number <= format.channels { return number }
  fail refusal("channel", "has to be one of the file's channels, counted from 1")
}

fn refusal(field: Str, reason: Literal) -> error.Error {
  error.with_field(error.bad_request("{reason}"), field)
}
