# Notes

## Rules that must always hold
1. I'm never told of a digit unless one low tone and one high tone both passed my threshold, within my twist limits, for my minimum number of blocks in a row. With a `min_blocks` of 2 or more, a steady, in-tune press of 24 ms or more that's 3 dB or more outside the level or a twist limit is never reported.
2. One key press is never reported as two, unless it has a pause of at least my minimum gap. That holds however near it is to a limit. Dropouts with only a few milliseconds of tone between them are one pause. There are two exceptions. A sound that passes for another key, with a dropout just before it and another just after, is taken for a real press between two others. And with a `min_blocks` of 1 and a low purity or a high twist limit, a tone's click can very rarely split a press.
3. Each digit is the keypad's key for the two tones that were heard.
4. Each digit starts and ends inside the recording.
5. A recording whose digits differ from the ones I expected is always flagged.
6. Every upload, rerun and correction that was accepted gets its result, even if the server restarts. An earlier run never overwrites a later one, and an earlier label's explanation is never shown with a later label.
7. No other tester can see or change my lines and recordings.
8. If I put a near miss's `needs` over its run's thresholds and rerun, its key is reported, overlapping its time.
9. Applying `differences` to `expected` gives exactly `heard`, so they're empty exactly when the recording isn't flagged.
10. Explaining never changes which digits are reported, their times or the flag.
11. A press that meets my thresholds is reported, unless the second look refuses its blocks by the rule in README.md, or another key is held right through it. With a `min_blocks` of 1, a single block may also be taken into another key's press.
12. Correcting a label never changes which digits are heard, their times or their measurements.
13. A correction that's refused changes nothing.
14. A key whose two tones never fade is reported at most once, whatever sounds over it.
15. An accepted upload never has more left unread than README.md allows.

## Other rules
- A file is a WAV of 8, 16, 24 or 32-bit integer PCM, A-law or mu-law, at 8,000 to 384,000 Hz. Any other is refused at upload, as is one that's empty or shorter than its header says. A streamed file, whose header has a placeholder for its size, is read to its end. The byte that pads a chunk of an odd size doesn't count as unread, and after the audio it may be missing.
- `expected` has only 0 to 9, `*`, `#` and A to D, and has to match exactly. If it's empty, no digits are expected.
- Other tones may pass the level threshold too. The strongest of each group has to pass it, and to stand clear of the rest of its group by the margin.
- `min_blocks` may be 1, though a tone's opening or closing click can then add a digit if the purity is low or a twist limit is high.
- A tone fades when it does in the recording, even if a sound at its own frequency has canceled it or kept it up.
- The minimum gap is in milliseconds of audio, not in blocks, and errs toward joining.
- A press starts with its first `min_blocks` blocks in a row, and ends with its last block that meets the thresholds. After a full gap of blocks that don't, it takes `min_blocks` in a row to extend it. Audio after the last whole block isn't measured.
- To split two presses of one key, a pause may have to be up to 48 ms longer than `min_gap_ms`. With the defaults, 40 ms is enough.
- A run uses the thresholds that its line had when the upload or rerun was asked for. Tuning a line changes no result by itself.
- A recording keeps only its latest run. A rerun clears the old result and its explanation at once, and `is_flagged` is null while the `status` is `waiting`.
- A run that's `done` is explained, by its own thresholds and channel: each digit has its measurements, and the recording has `differences` and `near_misses`. Otherwise both lists are null. A result from before there were explanations has null for all of those until it's rerun, though correcting its label gives it the two lists.
- A correction isn't a rerun. The recording keeps its id, its place in lists, its `run` and its `thresholds`, and later reruns use the new label. Sending the label that it already has changes nothing.
- A recording that's `done` is `waiting` again once it's corrected, until it has the flag and the lists that an upload with the new label would have had. Those are null meanwhile, but it still shows `heard` and `digits`. If its run hasn't ended yet, that run goes by the new label.
- If the audio no longer yields a corrected recording's digits, because it was damaged or an earlier version heard it differently, the recording keeps them. It's `done` and flagged by its new label, with null for both lists until it's rerun.
- Correcting a recording that's `failed` or `too_many_digits` doesn't try it again. It only gets its new label, and stays flagged.
- A near miss's length is its `end_ms` less its `start_ms`. Two digits that only touch don't overlap.
- The wide `min_blocks` is 2 even for a run that has 1, so a single block is a near miss only for such a run, and only if it fails just the level. `needs` never raises it from 1.
- A near miss is left out if its `needs` would make a rerun hear over 10,000 digits, since that rerun would report none. So is one that no `needs` gets reported, because a key that's held right through it comes in too. No other takes its place among the 100 longest.
- If the thresholds in `needs` can be traded against each other, the one that's preferred is kept the strictest.
- `needs` works, and one step stricter doesn't. A far stricter value can happen to work too, when a neighboring key drops out, and that isn't searched for.
- A run's trials of thresholds share about three seconds of work, which it takes a recording of an hour or so, or thousands of presses, to use up. After that, `needs` asks for at least two of the press's own blocks in a row. It still works, but may be a little looser than it had to be, mostly where `min_blocks` is 1. The last trials, which confirm each `needs`, have three more seconds, and a near miss that they don't confirm is left out.
- A run ends as `too_many_digits` if it hears over 10,000, and as `failed` after ten tries or if the stored audio is damaged. Both are flagged and have no digits.
- An upload may be 64 MiB, with a file name of 255 characters and 10,000 expected digits. Any other request's body may be 64 KiB, and past that gets 413. A tester may keep 1,000 lines, 100,000 recordings and 10 GiB of audio, and past that gets 409 `over_quota`.
- Anyone who can reach the service may sign up, and a team's testers share nothing. Neither accounts nor reruns are capped, so there's no limit on what all testers use together.
- Ids are counted across all testers, so a gap in mine shows how many lines or recordings others have added.
- A line's name has 1 to 100 characters, and is unique for its tester. A line that has recordings can't be deleted.
- An upload that's repeated with the same `idempotency-key` and body is kept once, and the repeat gets 409 `already_done`.
- A tester's writes take turns, and one that has waited 30 s for its turn gets 503.
- A form field or query parameter that the service doesn't know is ignored.
