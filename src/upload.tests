import ./sounds { chunk, format_body, wav_file }

// Returns why the file is refused, or none if it's accepted.
fn refusal_of(file: [u8]) -> Text? {
  form = multipart.encode([:file("file", "a.wav", "", file), :field("expected", "")])
  _ = from_form(multipart.read_with_files(form.content_type, form.body)) catch e {
    return "{e.reason}"
  }

  none
}

const left_out: Str = "has a header whose size leaves out part of the file"

type Length = Int where 0 <= it <= 600

// These are samples of 8 bits, and no four of them are a chunk's name.
fn sound(count: Size) -> List<u8> { List.filled_by(count, at => u8(128 + at % 100)) }

test "an upload is accepted exactly when its header leaves out at most 256 bytes of sound" (
  stated: Length,
  drawn: Length,
) {
  // A size that's odd is followed by a byte of padding.
  unread = each(drawn, 256, 257)
  whole = wav_file(format_body(1, 8), sound(stated + stated % 2 + unread))
  refusal = refusal_of(sounds.with_size(whole, 40, u32(stated))) else "accepted"
  expect refusal
    == if unread > 256 { left_out } else if stated == 0 { "has no sound in it" } else { "accepted" }
}

type Printable = u8 where 32 <= it <= 126
data Tag { name: [Printable; 4], size: Length, filling: u8 }

fn Tag.bytes(self) -> List<u8> {
  chunk(@name[..].map(byte => "{Char(byte)}").join(""), List.filled(@size, @filling))
}

test "whole tags, and zeros at the end, don't count toward what's left unread" (
  stated: Length,
  tags: [Tag?; 3],
  zeros: Length,
) {
  // Zeros that come before something else do count.
  unread = each(0, 1, 256, 257)
  loose = List.filled_by(unread, at => if at == unread - 1 { u8(0xff) } else { 0 })
  file = concat([
    wav_file(format_body(1, 8), sound(stated + 1)),
    tags[..].filter_map(tag => tag).flat_map(tag => tag.bytes()),
    loose,
    List.filled(zeros, u8(0)),
  ])
  expect (refusal_of(file) else "accepted") == if unread > 256 { left_out } else { "accepted" }
}

test "a chunk is no tag if it may hold sound, has an odd name, or is cut short" {
  rest = each(
    chunk("data", sound(300)),
    chunk("RIFF", sound(300)),
    chunk("id3\t", sound(300)),
    chunk("id3\u{7f}", sound(300)),
    copy chunk("LIST", sound(300))[..307],
  )
  expect refusal_of(wav_file(format_body(1, 8), sound(8)) + chunk("LIST", "a") + rest) == left_out
}

test "a tag is still a tag if its writer pads nothing" {
  (audio, tag) = (wav_file(format_body(1, 8), sound(7)), chunk("LIST", sound(301)))
  expect refusal_of(concat([audio[..audio.size - 1], tag[..309], tag[..309]])) is none
}
