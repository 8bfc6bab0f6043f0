# Reviews

## 2027-01-07, at a5135b7
I found one bug. All of the audio was synthetic, and went through the built server.

### Bug: a key that's held while someone speaks, or a note sounds, is reported twice
**Input.** A mono, 16-bit WAV at 8,000 Hz, on a line with the default thresholds, labeled `5`. It has 120 ms of silence, a `5` (770 and 1336 Hz, both at -20 dB) for 480 ms without a break, and 120 ms of silence. From 320 to 380 ms, one note of 698 Hz at -14 dB is added. All three sines have phase 0 at 120 ms.

**The right answer** has the `5` once. Its two tones never fade, and no other key is pressed. Rule 2 in NOTES.md says that one press is never reported as two without a pause, and that its one exception takes a `min_blocks` of 1. SPEC.md warns that speech and music can look like tones for a moment. README.md does say that another key that meets the thresholds ends a press, but rule 2 has no such exception, and this "key" is the held key's own high tone plus the note.

**The program** heard `525`, at 120 to 312, 312 to 384 and 384 to 600 ms, and flagged it. It does the same with a `min_gap_ms` of 500, though the two `5`s are 72 ms apart. The note alone is heard as nothing. Two other ways to get it:
- With the defaults, a vowel of 120 ms over the same press, whose strongest harmonic was 4 or 7 dB above the key's tones, gave `525` or `585` in 15 of 192 tries (pitches of 100 to 255 Hz).
- White noise about as loud as the press gave `545` or `0*0` in 2 of 4,000 presses on loosened lines. Both had a `min_blocks` of 2, no margin, a purity of 40 or less, and 11 dB of twist.

### For the owner to decide
These could hurt a tester, but they're documented, or could be what you want.
- **A stale WAV header can hide a digit, with no flag.** A file with `42#9`, whose header's size stops before the `9`, passes as `42#`. Only `duration_ms` hints at it. A streamed file whose header has a size of 0 is refused as having "no sound in it".
- **Mixing channels can cancel the tones.** A stereo `42#` with one channel inverted, sent without `channel`, has no digits, so it passes an empty label.
- **A different upload under a used `idempotency-key` gets 409 `already_done`,** just as a true repeat does, even with another file or line. It isn't kept, though the client may think so. A correction gets `key_reused` there.
- **Two real presses of a key can be heard as one.** Two `5`s at -30 dB, with a second of noise at -15 dB filling the time between, are one digit of 1.2 s. So are two presses whose pause is filled by an echo that's 20 dB down. That follows "One press or two" in README.md.
- **Rerunning a recording whose stored audio is damaged loses its digits for good.** A correction keeps them, with null lists "until it's rerun", but that rerun ends as `failed`.
- **The hardest recordings are nearer to a run's minute of CPU time than README.md says.** slow/hardest.py failed on this machine: its last case took 37 s, against its bar of 30. Two hours of loud noise with 10,000 expected digits took 24 to 36 s on loosened lines. The slowest took 5 s with a matching label, so explaining can cost far more than the trials' three seconds in NOTES.md. Every run still finished.

### What else I tried, and found right
- 1,200 drawn calls and thresholds. Their differences matched a model of my own, and their 2,083 near misses matched reruns at the wide thresholds. For up to three in each call, `needs` worked, and one step stricter didn't. Correcting a label after tuning the line gave just what an upload did.
- 48,000 presses with a dropout under the minimum gap and up to 32 dB of twist, and 12,000 that were clipped, up to 3.5% off or over a dial tone. None was repeated. Fast repeats stayed apart, and several dropouts with 5 ms of tone between them didn't add up.
- Ten callers who corrected, tuned, reran, uploaded and deleted at once, on two copies, through three kills and a shutdown. Every reply was consistent, and nothing was left waiting.
- Another tester's lines and recordings, repeated requests, odd JSON, forms, names and queries, and WAV files that were cut short, streamed, doubled or nested.
- Twelve uploads of 64 MiB at once, 384,000 Hz, 65,535 channels, and a page of 100 recordings with 10,000 digits each.

## 2027-01-07, at 111cf62
I looked where the review above didn't, and found two bugs, both smaller than its one. The code hasn't changed since then. All of the audio was synthetic, and went through the built server. Unless it says otherwise, a file is a mono, 16-bit WAV at 8,000 Hz with 120 ms of silence at each end, and each tone begins at phase 0.

### Bug: on a line that allows much twist, a key is reported though it fails both the level and the twist limit
**Input.** A line with a `max_low_twist_db` of 22, and otherwise the defaults. A `*` for 480 ms, with 941 Hz at -18 dB and 1209 Hz at -45 dB, labeled `*`.

**The right answer** is no digits, and a flag. The high tone is 5 dB under the level of -40, and the twist of 27 dB is 5 dB over the limit. Rule 1 in NOTES.md and SPEC.md allow a digit only if both tones pass, within the twist limits. The second look's rule in README.md permits this answer, but rule 1 has no such exception.

**The program** heard `*` from 492 to 576 ms, with a `high_db` of -38.63, and didn't flag it. So the measurements are 6 dB off too, and the tester can't tell.
- With a limit of 25, tones at -16 and -45 dB do the same, and `high_db` is -37.47. With a limit of 30 and tones under 1% flat, `high_db` was up to 11 dB too high.
- A near miss can lead a tester there. With a limit of 16, the first press, cut to 120 ms, is listed with a `high_db` of -38.98. Its `needs` has a twist of 20.92 and 2 blocks, and says nothing of the level.
- Limits of 9, 12 and 16 let through at most 1 dB more twist than they say.

### Bug: a repeated key that's 1 dB too quiet has no near miss, which README.md says means that it wasn't pressed
**Input.** A line with the default thresholds. A `5` with both tones at -39 dB for 120 ms, 30 ms of silence, and a `5` at -41 dB for 120 ms, labeled `55`.

**The right answer** has a near miss for the second `5`. README.md says, "If a missing digit has no near miss, its key wasn't pressed, or was far from your thresholds." This one was pressed, and fails only the level, by 1 dB: with `min_level_db` at -42, a rerun hears `55`. Without the first press, it's listed, and needs -41.17. README.md's definition of a near miss permits leaving it out, so the two passages disagree.

**The program** heard `5`, with one difference, (missing, 2, `5`, null, 240), and an empty `near_misses`.
- With drawn keys and timings, that happened in 165 of 230 calls with a pause of 30 ms, and in none of 686 with 40 to 60 ms.
- On tuned lines it happens with longer pauses: 80 ms with a `min_gap_ms` of 50 (after 125 ms of opening silence), and 40 ms with a purity of 20 (after 122 ms).
- The sentence also misleads where the gap joins two presses. With a `min_gap_ms` of 100, two `5`s at -12 dB that are 120 ms apart are heard as one, with no near miss.

### For the owner to decide
These could hurt a tester, but they're documented, or could be what you want.
- **While an older copy is still running, a correction can get the old label's explanation.** I ran a build of 6d6d730 beside this one, on one database. A long `42#` was uploaded to it as `43#`, and corrected to `45#` through this build during the run. It ended as `done`, labeled `45#`, with a difference that expects `3`. That's against rule 6, but takes an old build. README.md says that any number of copies can share the database, and not that they have to be of one version.
- **One musical note can be a digit, with the defaults.** 400 ms of E5 (659.26 Hz at -18 dB, with its octave at -21) is a `2`, and G#5 (830.61 Hz) is a `C`. The trunk signals of 700 Hz with 1300 or 1500 Hz are `2` and `3`. README.md says that there's no limit on how far off frequency a tone may be, and E5 is over 5% off.
- **Mixing channels can repeat a digit.** A stereo file has one `5` of 240 ms at -12 dB in each channel, the second 50 ms later. Either channel is heard as `5`, but without `channel` it's `55`, since the two copies nearly cancel. Of the delays from 30 to 63 ms, 8 of 34 did that. An echo that's 2 dB down or more never did.
- **A rerun ignores what's sent with it, and still clears the results.** `POST /lines/:id/rerun?is_flagged=true` reruns the unflagged recordings too. A body with `thresholds` gets 202, and the line's own are used.
- **Strangers can hold up every tester.** Twelve new accounts, with one of the hardest recordings each, made another tester's call of one second wait 56 s. Anyone may sign up, and reruns aren't capped.

### What else I tried, and found right
- The database cut off for 45 s, stalled for 45 s, and dropping its connections 60 times, each during a rerun of 24 long recordings. All got their results, and a correction that got 503 changed nothing. `/healthz` said `ok` throughout, as README.md warns.
- An upgrade from the first version (01a381d), killed with jobs waiting. They finished, and its old results could be read, corrected and rerun.
- 3,840 presses with lost packets concealed or skipped, and 2,400 with a dropout just under gaps of 10 to 100 ms. None was repeated. 3,000 repeats 40 ms apart, at five rates, and 2,100 at 48 ms over their gap all stayed apart.
- Lone tones from 300 to 2,300 Hz, and keypad tones alone that were clipped or in hiss, gave no key, even on loose lines. Heavy clipping lost up to half of the presses, but never gave a wrong key.
- The hardest recordings in two and three channels, which took no longer than in one. The mono one that's hardest to explain took 24 s of CPU this time.
- Forms with repeated parts, odd file names, or 64 MiB that resembles the boundary. Odd numbers in thresholds and queries, paging while deleting, repeated keys on reruns and deletions, and logging out across two copies.
