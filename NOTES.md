# Notes

## Open questions about the spec
- **If one press is misheard for a moment as another key, which rule gives way?** A press mustn't be reported as two, but a key that meets the thresholds is a digit. Here a block that only loose thresholds accept gets a second look, a single block of another key in the midst of a press is dropped, and anything else is reported. With `min_blocks` at 1 and a low purity or a high twist limit, a tone's opening or closing click can still add a digit, and very rarely split a press. Refusing a `min_blocks` of 1 would close that, but lines may already use it.
- **Are several short dropouts one pause?** The spec speaks of a single pause. Here levels are averaged over 24 ms, so dropouts that are each shorter than the minimum gap add up to a pause if only about 3 ms of tone lies between them. Counting such scraps as tone would let a click join two real presses.
- **How far off its frequency may a tone be?** The spec sets no limit, so there's no threshold for it, and a low tone that's 3.5% flat is usually heard. A telephone exchange would refuse that, so a digit can be reported that the phone menu never acted on. Refusing it would take a new threshold.
- **Does "one low tone and one high tone" mean that no other tone may pass the threshold?** A loud tone leaks into its neighbors' filters, so that reading would refuse every loud key. Here the strongest tone of each group has to pass, and has to stand clear of the rest of its group by a margin that testers can tune.
- **Do the testers of a team share their lines and recordings?** The spec names teams but gives them no rules. Call audio is private, so here each tester sees only their own, and anyone who can reach the service may sign up.
- **Should there be a limit on what all testers use together?** Each has quotas, but accounts aren't capped, and neither are reruns. So someone with many accounts can fill the disk, or keep the database and the detector busy. Signing up by invitation would close most of that.
- **May a tester learn how busy the others are?** Ids are counted across all testers, so a gap in mine shows how many lines or recordings others have added, though not who did or what they hold. Here that's allowed, since hiding it would change the ids that clients see.
- **Is the minimum gap counted in blocks?** The spec gives it no unit. A pause also spoils the blocks at its edges, so a count of blocks would let a shorter pause split a press. Here it's in milliseconds of audio, and errs toward joining.

## Rules that must always hold
1. I'm never told of a digit unless one low tone and one high tone both passed my threshold, within my twist limits, for my minimum number of blocks in a row.
2. One key press is never reported as two, unless it has a pause of at least my minimum gap. That holds however near it is to a limit, but for the cases in the first two questions above.
3. Each digit is the keypad's key for the two tones that were heard.
4. Each digit starts and ends inside the recording.
5. A recording whose digits differ from the ones I expected is always flagged.
6. Every upload and rerun that was accepted gets its result, even if the server restarts, and an earlier run never overwrites a later one.
7. No other tester can see or change my lines and recordings.

## Other rules
- A file is a WAV of 8, 16, 24 or 32-bit integer PCM, A-law or mu-law, at 8,000 to 384,000 Hz. Any other is refused at upload, as is one that's empty or shorter than its header says. A streamed file, whose header has a placeholder for its size, is read to its end. Otherwise, audio past the size in the header is ignored.
- `expected` has only 0 to 9, `*`, `#` and A to D, and has to match exactly. If it's empty, no digits are expected.
- A press starts with its first `min_blocks` blocks in a row, and ends with its last block that meets the thresholds. After a full gap of blocks that don't, it takes `min_blocks` in a row to extend it. Audio after the last whole block isn't measured.
- To split two presses of one key, a pause may have to be up to 48 ms longer than `min_gap_ms`. With the defaults, 40 ms is enough.
- A moment of another key counts as a pause if the first key's tones fade during it. A full press of another key ends the first, whatever the gap, unless it's a single block.
- A run uses the thresholds that its line had when the upload or rerun was asked for. Tuning a line changes no result by itself.
- A recording keeps only its latest run. A rerun clears the old result at once, and `is_flagged` is null while the `status` is `waiting`.
- A run ends as `too_many_digits` if it hears over 10,000, and as `failed` after ten tries or if the stored audio is damaged. Both are flagged and have no digits.
- An upload may be 64 MiB, with a file name of 255 characters and 10,000 expected digits. A tester may keep 1,000 lines, 100,000 recordings and 10 GiB of audio, and past that gets 409 `over_quota`.
- A line's name has 1 to 100 characters, and is unique for its tester. A line that has recordings can't be deleted.
- An upload that's repeated with the same `idempotency-key` and body is kept once, and the repeat gets 409 `already_done`.
- A tester's writes take turns, and one that has waited 30 s for its turn gets 503.
- A form field or query parameter that the service doesn't know is ignored.
