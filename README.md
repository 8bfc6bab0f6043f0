# Touch-Tone Recording Checker

This is an HTTP service for people who test phone menus or audit calls, and need to know which keys a caller really pressed. A tester uploads a WAV file with the digits that they expected. The service reports the digits that it heard and their times. If those differ from the expected ones, it flags the recording and says why.

Each recording belongs to a *line*, which has the thresholds that suit its sound quality. A *run* is one detection of a recording's digits, which is done in the background. It cuts the audio into blocks of 12 ms, and measures the eight keypad tones in each with Goertzel filters.

The main rules for turning those measurements into digits are proved. The measuring itself, and how well the rules suit real sound, are only tested, and only on synthetic audio. The last section has the details.

## Running it
You need Stet, and Postgres 14 or later installed. These commands build the service, and start it on a development database:

    stet build
    kit/bin/with-database tmp/main

To use your own database, set `DATABASE_URL` and run `tmp/main`, which makes its own tables. It listens on 127.0.0.1:8080, unless you set `HOST` or `PORT`. Set `HOSTS` to its public names. Any number of copies can share a database, but **they all have to be of one version.**

## Checking a recording
In example/call.wav, someone dials `42#`, but the `2` is very quiet. Run these commands in a second terminal, from this folder. They need curl and jq. They sign up, add a line, upload the call, and fetch its report:

    api=127.0.0.1:8080
    token=$(curl -s $api/signup --json '{"name": "ann", "password": "a long password"}' | jq -r .token)
    auth="Authorization: Bearer $token"

    line=$(curl -s -H "$auth" $api/lines --json '{"name": "Support"}' | jq .id)
    id=$(curl -s -H "$auth" $api/lines/$line/recordings -F file=@example/call.wav -F 'expected=42#' | jq .id)
    sleep 1
    curl -s -H "$auth" $api/recordings/$id | jq

If its `status` is still `waiting`, fetch it again. Once that's `done`, the report includes these fields:

    "heard": "4#",
    "is_flagged": true,
    "digits": [
      {"digit":"4","start_ms":120,"end_ms":240,"low_db":-12.23,"high_db":-12.09,"purity_percent":98},
      …],
    "differences": [{"kind":"missing","position":2,"expected":"2","heard":null,"at_ms":240}],
    "near_misses": [
      {"digit":"2","start_ms":360,"end_ms":480,"low_db":-46.09,"high_db":-46.11,…,
       "needs":{"min_level_db":-46.32}}]

## Mending a flagged recording
That report's `differences` say that the second digit is missing, some time after 240 ms. Its `near_misses` say that a `2` was pressed at 360 ms, but that at -46 dB it's below the line's level of -40. So send the near miss's `needs` as the line's `thresholds`, and rerun:

    curl -s -H "$auth" $api/lines/$line -X PATCH --json '{"thresholds": {"min_level_db": -46.32}}' | jq
    curl -s -H "$auth" $api/recordings/$id/rerun -X POST | jq
    sleep 1
    curl -s -H "$auth" $api/recordings/$id | jq

Now it's heard as `42#`, it isn't flagged, and both lists are empty. If a line has been tuned since a recording's run, send that recording's own `thresholds` before its `needs`.

A near miss's `needs` is only just enough for its press, so leave some room if other calls on the line may be quieter. If a missing digit has no near miss, its key wasn't pressed, or was far from your thresholds, or else it's joined to another press. **A repeat that's still joined to its neighbor, as by a long `min_gap_ms`, may go unlisted,** and so may a key that another is held right through. For an `extra` digit, compare its measurements with the others'. An echo at -32 dB among presses at -12 goes away with a `min_level_db` between the two.

If the call was right and you mistyped its label, correct the label instead. This request sets it to `42#`:

    curl -s -H "$auth" $api/recordings/$id -X PATCH --json '{"expected": "42#"}' | jq

A correction isn't a rerun. The recording keeps its `run`, its `thresholds` and its digits, even if the line has been tuned since. It gets the flag and the two lists that an upload with the new label would have had, and later reruns use that label too.

## Routes
| Route | What it does |
|-|-|
| `POST /signup`, `/login`, `/logout` | The first two take a `name` and a `password`, and return a `token`. The last ends that session. |
| `GET`, `POST /lines` | These list your lines and add one. A line has a `name` and `thresholds`. |
| `GET`, `PATCH`, `DELETE /lines/:id` | These show, tune and delete a line. Tuning changes no result by itself. |
| `POST /lines/:id/recordings` | This takes a form with a `file`, its `expected` digits and an optional `channel`. |
| `GET /recordings` | This lists your recordings, newest first. You can filter by `line_id`, `status` or `is_flagged`. |
| `GET`, `DELETE /recordings/:id` | These show a recording's report and delete the recording. |
| `PATCH /recordings/:id` | This corrects its label, and returns the recording as a list shows it. |
| `POST /recordings/:id/rerun`, `/lines/:id/rerun` | These detect again, in one recording or in all of a line's. |
| `GET /healthz` | This says whether the server is up. It doesn't ask the database. |

A list has up to 100 `items`. For more, pass its `next` as `after`.

A run uses the thresholds that its line had when the upload or the rerun was asked for. **A rerun takes no filter and no thresholds,** and ignores any that you send. It clears the old result at once, since a recording keeps only its latest run.

To retry an upload safely, send it with an `idempotency-key` header. **Any upload under a key that you've already used gets 409 `already_done`, and isn't kept,** even if its file is different.

## Accepted files
A file has to be a WAV of 8, 16, 24 or 32-bit integer PCM, A-law or mu-law, at 8,000 to 384,000 Hz, and has to be sent with a file name. Any other gets 400, as does one that has no sound or is shorter than its header says. A streamed file, whose size is a placeholder such as 0xFFFFFFFF, is read to its end.

A file also gets 400 if its header's size leaves out part of it, as when a recorder stopped before it had updated that. After the audio that the header gives, a file may have whole chunks, such as tags, whose names are four printable ASCII characters other than `RIFF` and `data`. After those it may have at most 256 bytes, not counting zeros at its end. A recording that's already kept is never failed for this.

The form's `channel` chooses one of the file's channels, counted from 1. Without it, the channels are mixed. **Mixing can cancel, repeat or weaken a press, so choosing a `channel` is safer.**

The label, `expected`, may have only 0 to 9, `*`, `#` and A to D, and has to match the heard digits exactly. If it's empty, no digits are expected.

## Statuses
| `status` | What it means |
|-|-|
| `waiting` | A run or a correction is under way, and `is_flagged` is null. During a correction, the recording still shows `heard` and `digits`. |
| `done` | The recording has its digits, and is flagged if they differ from its label. |
| `too_many_digits` | The run heard over 10,000 digits. The recording is flagged, and has none. |
| `failed` | The run was given up after ten tries, or the stored audio is damaged. The recording is flagged, and has no digits. |

Both `differences` and `near_misses` are null unless the `status` is `done`.

## Limits
- An upload may be 64 MiB, with a file name of 255 characters and 10,000 expected digits. Any other request's body may be 64 KiB. A larger body gets 413.
- A tester may keep 1,000 lines, 100,000 recordings and 10 GiB of audio, and past that gets 409 `over_quota`.
- Anyone who can reach the service may sign up, and testers share nothing. Neither accounts nor reruns are capped, so there's no limit on what all testers use together.
- A run may use a minute of CPU time. What the hardest recordings take depends on the machine, and has been as much as 37 s.

## Thresholds
| Threshold | Default | Range | What it means |
|-|-|-|-|
| `min_level_db` | -40 | -120 to 0 | Both tones have to be this loud, where 0 is a full-scale sine wave. |
| `max_low_twist_db` | 9 | 0 to 120 | The low tone may be this much louder than the high one. That difference is called *twist*. |
| `max_high_twist_db` | 5 | 0 to 120 | The high tone may be this much louder than the low one. |
| `min_margin_db` | 3 | 0 to 120 | Each tone has to be this far above the other three of its group. |
| `min_purity_percent` | 60 | 0 to 100 | The two tones have to hold this share of the block's power. Raise it if speech or music is taken for digits. |
| `min_blocks` | 3 | 1 to 5,000 | This many blocks in a row have to hold the pair. |
| `min_gap_ms` | 10 | 0 to 60,000 | A shorter pause never splits a press. |

There's no limit on how far off frequency a tone may be. It counts whenever its filter's level meets the thresholds, so a low tone that's 3.5% flat is usually heard, though a telephone exchange would refuse it.

## How a result is explained
**Measurements.** A digit's `low_db`, `high_db` and `purity_percent` are medians over its blocks that held its key. Of two middle values, each is the lower. The two tones leak into each other's filters, so a purity can be a little over 100, and **at high twist the weaker tone's level can be far off.** It can read about 3 dB too high at 16 dB of twist, 5 dB at 22, 10 dB at 30 and 12 dB past that, or up to 4 dB too low.

**`differences`** are the fewest single-digit changes that turn `expected` into `heard`, in order. On a tie, reading from the start, a match is preferred, then `wrong`, then `missing`, then `extra`. `position` is in `expected`, counted from 1, and an extra digit has the one that it comes before. `at_ms` is the heard digit's start. For a missing digit, it's the end of the heard one before it, or 0.

**`near_misses`** are found with the *wide thresholds*. Those are the run's own, with the level 15 dB lower, both twist limits 6 dB higher, no margin, the purity 20 points lower and `min_blocks` 2, each within its range. A near miss is a digit that they find, which overlaps no reported digit, and which alone would leave fewer differences. So is such a digit that's found with only the level at its wide value, if it overlaps no other near miss. The 100 longest are listed, in order of time, less any whose `needs` would make a rerun hear over 10,000 digits.

**`needs`** names as few thresholds as will do, each no looser than it has to be, and never looser than its wide value. On a tie it prefers the level, then the low twist, the high twist, `min_blocks`, the margin and the purity. NOTES.md has the rare exceptions.

A result from before there were explanations has null for both lists and for the measurements, until it's rerun. A correction gives it the lists, but no measurements. If the audio no longer yields a corrected recording's digits, because it was damaged or an earlier version heard it differently, the recording keeps them. It's `done` and flagged by its new label, and both lists are null until it's rerun.

## One press or two
The thresholds decide whether a key is reported, but not when it's let go. A key is let go once either of its tones has stayed **more than 12 dB below its level in the quieter of the two presses** for a little longer than the minimum gap. A smaller fade leaves it one press, as does any stretch that still meets the thresholds. Those levels are averaged over 24 ms, so a run of dropouts that leaves less than a third of the sound can count as a fade.

Speech or music over a held key can pass for another key. While both of the held key's tones go on sounding, it's one press, and nothing in its midst is reported. **A sound over the start or the end of a press can still add a key,** since the held key isn't heard on both sides of it.

Where a tone really stops for another key, as in a fast `525`, all three are reported, whatever the gap. The other key has to be over one block long. One of the first key's tones has to fade for 8 ms, either while the other key's tones sound, or both in the 48 ms before that key and in the 48 ms after.

All of this goes by the tones as they were recorded. A sound at a key's own frequency can cancel its tone, which counts as a fade, or keep it up, which hides one. Very rarely, the click of a sound that's some 20 dB louder cancels a tone too.

## Loose thresholds
A scrap of a press, or a loud tone that leaks into the other group's filters, can pass for the wrong key. So a block that the default twist, margin and purity would refuse gets a **second look**. That measures two tapered windows, one over the block and the one before it, and the other over the block and the one after. At an end of the recording, a window is moved to fit.
- A window *shows* the key if each of its two tones is louder there than the rest of its group, and at most 12 dB weaker than in the block.
- A window has a *rival* if another tone there is louder than the key's tone of that group is, both in the window and in the block.

With up to 16 dB of twist either way, the block counts if one window shows its key and neither has a rival. With more, it counts if both show its key, which can cost a press its first and last block.

The louder tone's leak can also lift the other past a limit that it's well outside. So if a block's twist is past the defaults, its two tones are **measured again,** in the window that has more of the louder one, cut down to where there's sound. The block counts only if they're then at most 2 dB outside the level and the twist limits. No other block is refused.

So with a `min_blocks` of 2 or more, a steady, in-tune press that's 3 dB or more outside the level or a twist limit isn't reported. A blip of under 24 ms with over 30 dB of twist can still slip through, and very rarely so can a press that runs straight into another key. A press of 60 ms that's 3 dB inside them is heard if it has up to 12 dB of twist. **Past 12 dB of twist, a press may be missed,** though your limits allow it. With the default margin, about 1 in 200 is missed at 16 dB, 1 in 7 at 20 dB, and most at 25 dB.

Keep `min_blocks` at 2 or more if you loosen those. At 1, the click as a tone starts or stops can still be reported as a digit.

## What's proved, and what's tested
The proofs about digits and explanations hold for any audio and any thresholds, whenever a run finishes. They start from the levels and purity that the filters measure, and end at the run's answer. Measuring the sound, and getting that answer into the database and the reply, are only tested.

### Proved of the detector
- Blocks of 12 ms, rounded up to a whole sample, lie end to end from the recording's start. Each is measured from its own samples.
- A block *holds* a key exactly when the key's two tones meet the level, twist, margin and purity thresholds, and the second look doesn't refuse it. The second look follows the rule under "Loose thresholds", so it never refuses a block that meets the default twist, margin and purity. Choosing and cutting the window in which tones are measured again is only tested.
- A digit starts with `min_blocks` blocks in a row that hold its key, and ends with a block that holds it. Its times are those blocks', to the millisecond, and lie inside the recording.
- Whenever `min_blocks` blocks in a row hold a key, they're part of a digit of that key. Or else they lie inside a digit of another key, between two real presses of that key, and a search of the audio between those found no stop for them. That this search finds a real stop is only tested. With a `min_blocks` of 1, a lone block may also be taken into another key's press.
- Digits are in order and don't overlap.
- The same digit comes twice in a row only with a pause, and at least `min_gap_ms`, between the two. It also takes a pause if just single blocks of other keys lie between them.
- Whatever lies between them, a key is reported twice only if one of its tones faded by over 12 dB somewhere between the two. How long it has to fade for another key, and where, is only tested.
- There's a pause exactly when one or the other of the key's tones measures over 12 dB below the quieter press, throughout a stretch that's 8 ms longer than `min_gap_ms`, and at least 12 ms. The first press is measured at its louder end, and the second at its start.
- A digit goes on across blocks that don't hold its key only if no pause was found there, or if they're too few to search. It takes enough blocks to cover `min_gap_ms`, plus two, for a search.
- A run's answer has just the digits that were found, with their times and the standard keypad's symbols. Explaining them doesn't change that. If there are over 10,000, it has none.

### Proved of explanations
- Comparing two sequences of digits gives changes that turn the first into exactly the second, and gives none exactly when they're the same. Comparing the recording's own label and digits, and writing the changes as `differences`, are only tested.
- A run whose thresholds are changed as a near miss's `needs` says reports that key, overlapping the near miss, and has at most 10,000 digits. That's checked on every call: a near miss is listed only if it passes a last trial, which is proved to agree with a real run. That none is left out needlessly, and that `needs` is no looser than it has to be, are only tested.

### Proved of the server
These proofs see which functions are called, and with what. What their SQL does, and the libraries for sessions and jobs, are only tested.
- No file makes the reader of WAV headers panic.
- An upload is accepted only with a file that can be read and a channel that it has. Its `expected` is passed on unchanged.
- An accepted upload queues a job, and a rerun queues one for each recording that isn't already waiting.
- A job's answer is stored only while its recording is locked, and still has the run and the label that the answer is for. Otherwise another job is queued, unless the recording was deleted.
- A correction is accepted only with a label that an upload could have. It queues a job, for the same run, exactly when the recording is `done` and the label is new. The same label updates nothing.
- A job never replaces the digits that a corrected recording has kept. It adds an explanation only if it heard the same digits at the same times.
- Every route but signing up, logging in and `/healthz` needs a tester who's signed in.

### Checked by the compiler
- A statement reaches lines, recordings and audio only as one tester's rows, and no code may opt out of that. Only the functions listed in src/main.stet write them.
- No route uses the library's `change` verbs, which would take a connection before the tester's turn to write has come.

### Checked by the database, at each write
- It works out the flag itself, from `heard` and `expected`. `heard` has to spell the listed digits, and each of those has to lie inside the recording.
- Only a run that's `done` has an explanation, and its `differences` are empty exactly when it isn't flagged.
- A run's digits, with their times and measurements, are written once, and its thresholds never change. Runs only count up, and a recording's tester, channel and length never change.
- A result is otherwise changed only by a new label, which drops the old explanation.

### Only tested
Tests cover each of these, but no proof does:
- Decoding WAV files, mixing channels, and measuring the levels, which are compared with a plain Fourier transform. That detection never panics.
- That an upload is accepted exactly when no more follows its audio than is allowed.
- That the rule for a pause suits real sound: a steady press on its own, at any limit, with up to 16 dB of twist, is reported at most once, even with a silence shorter than `min_gap_ms`, and real repeats stay apart.
- That a held key is one digit with other keys' tones over it, or with a note and a short dropout. That a key which stops for another is heard again, though the other is up to 18 dB louder and 1.5% off.
- That however loose the thresholds are, one short dropout doesn't repeat a key that has up to 16 dB of twist, an unbroken press with up to 30 dB gains no other key, and a steady lone tone is no key. That noisy and twisted lines are heard once they're loosened.
- That a steady, in-tune press of 24 ms or more is never reported if it's 3 dB outside the level or a twist limit, with a `min_blocks` of 2. That measuring it again never loses one that's 3 dB inside.
- That a digit's times are within a block of the truth, if it's well inside the limits. Near one, they cover only its first to its last block that counts.
- That the defaults hear presses of 40 ms, and keys that are noisy or clipped, and that they refuse 23 ms blips, single tones, two keys at once, a chord, vowels and noise. All of that audio is synthetic, and none is from real calls.
- The medians. That the differences are the fewest and break ties as above, which is compared with a search of every way.
- Which presses are near misses, which is compared with a plain version. That reruns miss a near miss's key if any of its `needs` is one step stricter, or if fewer or more preferred thresholds are at their wide values.
- That the routes show each recording's latest run, with the right thresholds, digits and flag. They're compared with a plain list, through drawn sequences of uploads, tuning, reruns, corrections, deletions and crashes.
- That a correction gives the flag and the lists that an upload with its label would, and that one that's refused changes nothing.
- That accepted uploads, reruns and corrections get their results through simulated faults, and that each waiting recording has exactly one job, even on a line of 100,000.
- That one tester's queue of writes, of any kind, doesn't hold up another tester.
- That the largest recording, made to take the most work to detect or to explain, fits in the minute of CPU time that a run may use. That's in slow/hardest.py, which is run by hand. It asks for under 30 s, which a slow machine can miss.
- That 10,000 expected digits against 10,000 others are explained, and that a result with no explanation can still be read.
- Signing in, quotas, and that no generated request gets a 500.
- That testers can't reach each other's data, and that no reply to one depends on what another keeps. The exception is the id of a new line or recording, which shows how many there have been in all. How long a reply takes isn't tested.
