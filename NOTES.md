# Notes

## Open questions about the spec
- **Does "one low tone and one high tone" mean that no other tone may pass the threshold?** A loud tone leaks into its neighbors' filters, so that reading would refuse every loud key. Here the strongest tone of each group has to pass, and has to stand clear of the rest of its group by a margin that testers can tune.
- **Do the testers of a team share their lines and recordings?** The spec names teams but gives them no rules. Call audio is private, so here each tester sees only their own, and anyone who can reach the service may sign up.
- **Is the minimum gap counted in blocks?** The spec gives it no unit. A pause also spoils the blocks at its edges, so a count of blocks would let a shorter pause split a press. Here it's in milliseconds of audio, and errs toward joining.

## Rules that must always hold
1. I'm never told of a digit unless one low tone and one high tone both passed my threshold, within my twist limits, for my minimum number of blocks in a row.
2. A pause shorter than my minimum gap never turns one key press into two.
3. Each digit is the keypad's key for the two tones that were heard.
4. Each digit starts and ends inside the recording.
5. A recording whose digits differ from the ones I expected is always flagged.
6. Every upload and rerun that was accepted gets its result, even if the server restarts, and an earlier run never overwrites a later one.
7. No other tester can see or change my lines and recordings.
