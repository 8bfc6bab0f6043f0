# Reviews

## 2027-01-07, at a5135b7
I found one bug. All of the audio was synthetic, and went through the built server.

### Bug: a key that's held while someone speaks, or a note sounds, is reported twice
**Input.** A mono, 16-bit WAV at 8,000 Hz, on a line with the default thresholds, labeled `5`. It has 120 ms of silence, a `5` (770 and 1336 Hz, both at -20 dB) for 480 ms without a break, and 120 ms of silence. From 320 to 380 ms, one note of 698 Hz at -14 dB is added. All three sines have phase 0 at 120 ms.

**The right answer** has the `5` once. Its two tones never fade, and no other key is pressed. Rule 2 in NOTES.md says that one press is never reported as two without a pause, and that its one exception takes a `min_blocks` of 1. SPEC.md warns that speech and music can look like tones for a moment. README.md does say that another key that meets the thresholds ends a press, but rule 2 has no such exception, and this "key" is the held key's own high tone plus the note.

**The program** heard `525`, at 120 to 312, 312 to 384 and 384 to 600 ms, and flagged it. It does the same with a `min_gap_ms` of 500, though the two `5`s are 72 ms apart. The note alone is heard as nothing. Two other ways to get it:
- With the defaults, a vowel of 120 ms over the same press, whose strongest harmonic was 4 or 7 dB above the key's tones, gave `525` or `585` in 15 of 192 tries (pitches of 100 to 255 Hz).
- White noise about as loud as the press gave `545` or `0*0` in 2 of 4,000 presses on loosened lines. Both had a `min_blocks` of 2, no margin, a purity of 40 or less, and 11 dB of twist.

### For the owner to decide
These could hurt a tester, but they're documented, or could be what you want.
- **A stale WAV header can hide a digit, with no flag.** A file with `42#9`, whose header's size stops before the `9`, passes as `42#`. Only `duration_ms` hints at it. A streamed file whose header has a size of 0 is refused as having "no sound in it".
- **Mixing channels can cancel the tones.** A stereo `42#` with one channel inverted, sent without `channel`, has no digits, so it passes an empty label.
- **A different upload under a used `idempotency-key` gets 409 `already_done`,** just as a true repeat does, even with another file or line. It isn't kept, though the client may think so. A correction gets `key_reused` there.
- **Two real presses of a key can be heard as one.** Two `5`s at -30 dB, with a second of noise at -15 dB filling the time between, are one digit of 1.2 s. So are two presses whose pause is filled by an echo that's 20 dB down. That follows "One press or two" in README.md.
- **Rerunning a recording whose stored audio is damaged loses its digits for good.** A correction keeps them, with null lists "until it's rerun", but that rerun ends as `failed`.
- **The hardest recordings are nearer to a run's minute of CPU time than README.md says.** slow/hardest.py failed on this machine: its last case took 37 s, against its bar of 30. Two hours of loud noise with 10,000 expected digits took 24 to 36 s on loosened lines. The slowest took 5 s with a matching label, so explaining can cost far more than the trials' three seconds in NOTES.md. Every run still finished.

### What else I tried, and found right
- 1,200 drawn calls and thresholds. Their differences matched a model of my own, and their 2,083 near misses matched reruns at the wide thresholds. For up to three in each call, `needs` worked, and one step stricter didn't. Correcting a label after tuning the line gave just what an upload did.
- 48,000 presses with a dropout under the minimum gap and up to 32 dB of twist, and 12,000 that were clipped, up to 3.5% off or over a dial tone. None was repeated. Fast repeats stayed apart, and several dropouts with 5 ms of tone between them didn't add up.
- Ten callers who corrected, tuned, reran, uploaded and deleted at once, on two copies, through three kills and a shutdown. Every reply was consistent, and nothing was left waiting.
- Another tester's lines and recordings, repeated requests, odd JSON, forms, names and queries, and WAV files that were cut short, streamed, doubled or nested.
- Twelve uploads of 64 MiB at once, 384,000 Hz, 65,535 channels, and a page of 100 recordings with 10,000 digits each.
