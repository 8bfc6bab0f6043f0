# Touch-Tone Recording Checker

An HTTP service on Postgres that finds the keys that were dialed in call recordings. A tester uploads a WAV file with the digits that they expected. In the background, the service cuts it into blocks of 12 ms, measures the eight keypad tones in each with Goertzel filters, reports the digits with their times, and flags the recording if they differ.

## Running it
It needs Postgres 14 or later, and makes its own tables.

    stet build
    DATABASE_URL=postgres://localhost/touchtone tmp/main

It listens on 127.0.0.1:8080, unless you set `HOST` or `PORT`. Set `HOSTS` to its public names. Any number of copies can share the database.

Here call.wav is a recording in which someone dials `42#`:

    curl 127.0.0.1:8080/signup --json '{"name": "ann", "password": "a long password"}'
    auth="Authorization: Bearer $TOKEN"   # the token from that reply

    curl -H "$auth" 127.0.0.1:8080/lines --json '{"name": "Support"}'
    curl -H "$auth" 127.0.0.1:8080/lines/1/recordings -F file=@call.wav -F 'expected=42#'
    curl -H "$auth" 127.0.0.1:8080/recordings/1

Once its `status` is `done`, that reply has `heard`, `is_flagged`, the `thresholds` that were used, and `digits` such as `{"digit":"4","start_ms":504,"end_ms":600}`. To tune the line, rerun its recordings and list those that are still flagged:

    curl -H "$auth" 127.0.0.1:8080/lines/1 -X PATCH --json '{"thresholds": {"min_level_db": -50}}'
    curl -H "$auth" 127.0.0.1:8080/lines/1/rerun -X POST
    curl -H "$auth" '127.0.0.1:8080/recordings?is_flagged=true'

| Route | |
|-|-|
| `POST /signup`, `/login`, `/logout` | The first two take `name` and `password`, and return a `token` |
| `GET`, `POST /lines` | A line has a `name` and `thresholds` |
| `GET`, `PATCH`, `DELETE /lines/:id` | |
| `POST /lines/:id/recordings` | A form with `file`, `expected` and optionally `channel`, counted from 1. Without that, the channels are mixed |
| `GET /recordings` | Newest first. Filter by `line_id`, `status` or `is_flagged` |
| `GET`, `DELETE /recordings/:id` | |
| `POST /recordings/:id/rerun`, `/lines/:id/rerun` | Detects again, with the line's current thresholds |
| `GET /healthz` | Whether the server is ready |

A list has up to 100 `items`. For more, pass its `next` as `after`.

| Threshold | Default | Range | |
|-|-|-|-|
| `min_level_db` | -40 | -120 to 0 | How loud both tones have to be. 0 is a full-scale sine wave |
| `max_low_twist_db` | 9 | 0 to 120 | How much louder the low tone may be than the high one |
| `max_high_twist_db` | 5 | 0 to 120 | How much louder the high tone may be than the low one |
| `min_margin_db` | 3 | 0 to 120 | How far each tone has to be above the other three of its group |
| `min_purity_percent` | 60 | 0 to 100 | The two tones' share of the block's power. Raise it if speech or music is taken for digits |
| `min_blocks` | 3 | 1 to 5,000 | How many blocks in a row have to hold the pair |
| `min_gap_ms` | 10 | 0 to 60,000 | A shorter pause never splits a press |

## One press or two
The thresholds decide whether a key is reported, but not when it's let go. A key is let go once either of its tones has stayed **more than 12 dB below its level in the quieter of the two presses** for a little longer than the minimum gap. A smaller fade leaves it one press, as does any stretch that still meets the thresholds. Those levels are averaged over 24 ms, so a run of dropouts that leaves less than a third of the sound can count as a fade.

Another key that meets the thresholds also ends a press, unless it's a single block in the midst of it. So a line with loose thresholds can mishear part of one press as another key, and report both: if it accepts more than 16 dB of twist, where the louder tone drowns the other, or if `min_blocks` is below 3, where a block that holds only a scrap of the press can be enough.

## What's proved, and what's tested
These are proved of the detector, for any thresholds and any levels measured in the blocks:
- A digit is found only if its low and high tones both met the level, twist, margin and purity thresholds for `min_blocks` blocks in a row. Wherever they did, a press of that key is found, except that with a `min_blocks` of 1, a lone block may be taken into another key's press.
- Digits are in order and don't overlap, and the same digit comes twice running only with at least `min_gap_ms` between the two, and only if the search for a pause found one there. That last part holds too when single blocks of other keys lie between them.
- The symbol for a row and a column is the standard keypad's for their two frequencies.
- Each digit starts and ends inside the recording's audio.

The rest is only tested:
- Reading WAV files, and measuring the levels, which are compared with a plain Fourier transform.
- The search for a pause: that a steady press at any limit, with up to 16 dB of twist, is reported at most once, even with a silence shorter than `min_gap_ms`, and that real repeats stay apart.
- That a digit's times are within a block of the truth, if it's well inside the limits. Near one, they cover only its first to its last block that counts.
- That the defaults hear presses of 40 ms, and keys that are noisy or clipped, and that they refuse 23 ms blips, single tones, two keys at once, a chord, vowels and noise. All of that audio is synthetic, and none is from real calls.
- Flagging, which the database works out from the heard and expected digits.
- That accepted uploads and reruns get their results through crashes, and that an earlier run doesn't overwrite a later one.
- Signing in, quotas, and that testers can't reach each other's data.
