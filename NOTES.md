# Notes

There are no open questions about the spec.

## Rules that must always hold
1. I'm never told of a digit unless one low tone and one high tone both passed my threshold, within my twist limits, for my minimum number of blocks in a row. With a `min_blocks` of 2 or more, a steady, in-tune press that's 3 dB or more outside the level or a twist limit isn't reported. There are two exceptions to that. A blip of under 24 ms with over 30 dB of twist can slip through, and very rarely so can a press that runs straight into another key. With a `min_blocks` of 1 and loose thresholds, the click as a tone starts or stops can also pass for a digit.
2. One key press is never reported as two, whatever sounds over it and however near it is to a limit, unless one of its tones fades for at least my minimum gap. Dropouts with only a few milliseconds of tone between them are one pause. A tone fades when it does in the recording, even if another sound has canceled it or kept it up, so speech can still turn a held `5` into `55`, or a real `525` into `5`. There are two exceptions, and even those take a fade. A sound that passes for another key, with a dropout just before it and another just after, is taken for a real press between two others. And with a `min_blocks` of 1 and a low purity or a high twist limit, a tone's click can very rarely split a press.
3. A press that meets my thresholds is reported, unless the second look refuses its blocks by the rule in README.md, or another key is held right through it. With a `min_blocks` of 1, a single block may also be taken into another key's press. This goes by what the blocks measure, so past 12 dB of twist a press may be missed though my limits allow it.
4. Each digit is the keypad's key for the two tones that were heard.
5. Each digit starts and ends inside the recording.
6. A recording whose digits differ from the ones I expected is always flagged. Applying its `differences` to `expected` gives exactly `heard`, so they're empty exactly when it isn't flagged.
7. If I put a near miss's `needs` over its run's thresholds and rerun, its key is reported, overlapping its time.
8. Neither explaining a result nor correcting its label ever changes which digits are heard, their times or their measurements. Explaining doesn't change the flag either, and a correction that's refused changes nothing.
9. Every upload, rerun and correction that was accepted gets its result, even if the server restarts. An earlier run never overwrites a later one, and an earlier label's explanation is never shown with a later label, so long as the copies that share a database are of one version.
10. An accepted upload never has more left unread than README.md allows.
11. No other tester can see or change my lines and recordings. But ids are counted across all testers, so a gap in theirs shows how many others have added.

## Other rules
- In a WAV file, the byte that pads a chunk of an odd size doesn't count as unread, and after the audio it may be missing.
- Other tones may pass the level threshold too, so long as the strongest of each group stands clear of the rest by the margin.
- A press ends with its last block that meets the thresholds. After a full gap of blocks that don't, it takes `min_blocks` in a row to extend it. Audio after the last whole block isn't measured.
- The minimum gap is in milliseconds of audio, not in blocks, and errs toward joining. To split two presses of one key, a pause may have to be up to 48 ms longer than `min_gap_ms`. With the defaults, 40 ms is enough.
- A corrected recording keeps its id and its place in lists, and sending the label that it already has changes nothing. If its run hasn't ended yet, that run goes by the new label. One that's `failed` or `too_many_digits` isn't tried again: it only gets its new label, and stays flagged.
- A near miss's length is its `end_ms` less its `start_ms`, and two digits that only touch don't overlap. A single block is a near miss only for a run whose `min_blocks` is 1, and only if it fails just the level.
- A near miss is listed only if a last trial confirms its `needs`. So one is left out if a key that's held right through it comes in too, or if those trials run out of work. No other takes the place of one that's left out of the 100 longest.
- `needs` works, and one step stricter doesn't, though a far stricter value can happen to work when a neighboring key drops out. Of thresholds that can be traded against each other, the preferred one is kept the strictest, and `min_blocks` is never raised.
- A run's trials of thresholds share about three seconds of work, which it takes a recording of an hour or so, or thousands of presses, to use up. After that, `needs` asks for at least two of the press's own blocks in a row, so it may be a little looser than it had to be, mostly where `min_blocks` is 1. The last trials have three more seconds.
- A line's name has 1 to 100 characters, and is unique for its tester. A line that has recordings can't be deleted.
- A tester's writes take turns, and one that has waited 30 s for its turn gets 503.
- A form field or query parameter that the service doesn't know is ignored.
