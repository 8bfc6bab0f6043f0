// Tells what a rerun with other thresholds would report, without measuring the audio again.
import ./blocks { keys_in, lasts, measure }
import ./detector
import ./fades
import ./hearing { Block }
import ./joining
import ./keypad { Key }
import ./presses { Press, Release }
import ./releases
import ./thresholds { Thresholds }
import ./track { Track }

// A trial can cost as much as a run, and there may be thousands. So they share this much work,
// which takes about three seconds. Its unit is a byte of audio that's measured in one window.
const max_work = 2_500_000_000
const work_per_block = 8

// The last trial of each near miss can't be done without, so those may use this much more.
const spare_work = 2_500_000_000

// Setting up a search for a pause costs as much as this many windows.
const windows_per_search = 20

// Whether each release was found.
type Answers = Map<Release, Bool>

// The blocks were measured under the wide thresholds. A second look doesn't depend on those, so
// they serve for any that are stricter.
pub type Trials {
  pub readonly track: Track,
  wide: Thresholds,
  blocks: [Block],
  // Most trials search for the same pauses.
  known: Answers,
  work_left: Int,
}
  claim @blocks == measure(@track, @wide)
  claim are_right(@known, @track, @wide)

spec fn are_right(known: Answers, track: Track, limits: Thresholds) -> Bool {
  every release, answer in known {
    answer == releases.is_found(track, limits.min_gap_ms, release)
  }
}

pub fn Trials.new(
  track: Track,
  wide: Thresholds,
  blocks: [Block],
  reported: [Press],
  work: Int = max_work,
) -> Trials {
  from track, blocks
  proved require blocks == measure(track, wide)
  proved require every later in 0..reported.size {
    every earlier in 0..later {
      if presses.is_repeat(reported, earlier, later) {
        releases.is_found(track, wide.min_gap_ms, :pause(reported[earlier].until(reported[later])))
      }
    }
  }

  claim result.track == track

  // The run has already found a pause between each two presses that repeat a key.
  var known = Answers()
  for at, later in reported {
    latest =
      reported[..at].find_last_where(press => press.key == later.key or not press.is_one_block())
    if latest is some(i) and reported[i].key == later.key {
      known[:pause(reported[i].until(later))] = true
    }
  }

  Trials { track, wide, blocks, known, work_left: work }
}

// What a rerun would find, however much work that takes.
pub fn Trials.presses_under(self, limits: Thresholds) -> List<Press> {
  require is_within(limits, @wide)

  presses_from_known(keys_in(@blocks, limits), @track, limits, @known)
}

// Whether the press's key would be reported, overlapping it. Once the work has run out, this is
// only a guess.
pub fn Trials.would_report(edit self, wanted: Press, limits: Thresholds) -> Bool {
  if @work_left > 0 {
    @work_left -= @blocks.size * work_per_block
    if @run(limits) is some(found) { return has_key_at(found, wanted) }
  }

  // Two blocks in a row are reported, unless another key is held right through them.
  is_held_in(@blocks, wanted, Thresholds { ..limits, min_blocks: max(limits.min_blocks, 2) })
}

// The last word on some thresholds. A rerun that hears too many digits reports none, so it also
// counts those.
pub fn Trials.confirms(edit self, wanted: Press, limits: Thresholds) -> Bool {
  require is_within(limits, @wide)
  claim if result { is_rerun_good(@track, limits, wanted) }

  found = @run(limits, spare_work) else return false
  if found.size > keypad.max_digits or not has_key_at(found, wanted) { return false }

  proof trial_is_right(@track, limits, @wide, @blocks, wanted)
  true
}

// Whether a run has at most 10,000 presses, one of which has the wanted key and overlaps it.
pub spec fn is_rerun_good(track: Track, limits: Thresholds, wanted: Press) -> Bool {
  opaque
  if detector.detect(track, limits) returns digits {
    digits.size <= 10_000 and any digit in digits {
      digit.key == wanted.key and digit.press.start < wanted.end and wanted.start < digit.press.end
    }
  }
}

fn has_key_at(found: [Press], wanted: Press) -> Bool {
  found.any(press => press.key == wanted.key and press.overlaps(wanted))
}

fn is_within(limits: Thresholds, wide: Thresholds) -> Bool {
  limits.min_level_db >= wide.min_level_db
    and limits.max_low_twist_db <= wide.max_low_twist_db
    and limits.max_high_twist_db <= wide.max_high_twist_db
    and limits.min_margin_db >= wide.min_margin_db
    and limits.min_purity_percent >= wide.min_purity_percent
    and limits.min_gap_ms == wide.min_gap_ms
}

// Whether `min_blocks` of the press's blocks in a row hold its key.
pub fn is_held_in(blocks: [Block], press: Press, limits: Thresholds) -> Bool {
  claim if result {
    any start in press.start..=press.end - limits.min_blocks {
      lasts(blocks, start, press.key, limits)
    }
  }

  var in_a_row = 0
  for at in press.start..press.end {
    invariant 0 <= in_a_row <= at - press.start
    invariant every i in at - in_a_row..at {
      i < blocks.size and hearing.holds_key(blocks[i], press.key, limits)
    }

    in_a_row = if hearing.key_in(blocks[at], limits) == press.key { in_a_row + 1 } else { 0 }
    if in_a_row == limits.min_blocks {
      prove lasts(blocks, at + 1 - in_a_row, press.key, limits)
      return true
    }
  }

  false
}

// Returns none if the work runs out.
fn Trials.run(edit self, limits: Thresholds, extra_work: Size = 0) -> List<Press>? {
  require is_within(limits, @wide)
  claim if joining.presses_for(keys_in(@blocks, limits), @track, limits) returns plain {
    result is none or result == some(plain)
  }

  heard = keys_in(@blocks, limits)
  if not @search_for_pauses(heard, limits, extra_work) { return none }
  presses_from_known(heard, @track, limits, @known)
}

// Makes each search that the trial takes. Returns false if the work runs out.
fn Trials.search_for_pauses(
  edit self,
  heard: [Key?],
  limits: Thresholds,
  extra_work: Size,
) -> Bool {
  window_bytes = @track.audio.frames_in(fades.window_ms) * @track.audio.format.frame_bytes()
  var is_complete = true
  _ = presses.join(joining.pieces_for(heard, @track, limits), release => {
    invariant are_right(@known, @track, @wide)

    if @known.get(release) is some(answer) { return answer }
    if @work_left + extra_work <= 0 {
      is_complete = false
      return true
    }

    search = releases.search(@track, @wide.min_gap_ms, release)
    @work_left -= (search.windows + windows_per_search) * window_bytes
    @known[release] = search.is_found
    search.is_found
  })

  is_complete
}

fn presses_from_known(
  heard: [Key?],
  track: Track,
  limits: Thresholds,
  known: Answers,
) -> List<Press> {
  proved require are_right(known, track, limits)
  claim same as joining.presses_for

  presses.join(joining.pieces_for(heard, track, limits), release => {
    known.get(release) else releases.is_found(track, limits.min_gap_ms, release)
  })
}

// A rerun's own blocks hold the keys that the wide thresholds' blocks do.
proof fn same_keys(track: Track, limits: Thresholds, wide: Thresholds) {
  require is_within(limits, wide)
  require measure(track, wide) returns _, measure(track, limits) returns _

  spec under_wide = measure(track, wide)
  spec own = measure(track, limits)
  claim under_wide.size == own.size
  claim every at in 0..own.size {
    every key: Key {
      hearing.holds_key(under_wide[at], key, limits) == hearing.holds_key(own[at], key, limits)
    }
  }

  claim keys_in(under_wide, limits) == keys_in(own, limits) by {
    prove every at in 0..own.size {
      hearing.key_in(under_wide[at], limits) == hearing.key_in(own[at], limits)
    } by {
      same_key(under_wide[at], own[at], limits)
    }
  }
}

proof fn same_key(first: Block, second: Block, limits: Thresholds) {
  require every key: Key {
    hearing.holds_key(first, key, limits) == hearing.holds_key(second, key, limits)
  }

  claim hearing.key_in(first, limits) == hearing.key_in(second, limits)
}

proof fn trial_is_right(
  track: Track,
  limits: Thresholds,
  wide: Thresholds,
  blocks: [Block],
  wanted: Press,
) {
  require is_within(limits, wide)
  require measure(track, wide) returns _, blocks == measure(track, wide)
  require if joining.presses_for(keys_in(blocks, limits), track, limits) returns found {
    found.size <= 10_000 and has_key_at(found, wanted)
  }

  claim is_rerun_good(track, limits, wanted)

  if detector.detect(track, limits) returns digits {
    same_keys(track, limits, wide)
    found = joining.presses_for(keys_in(blocks, limits), track, limits)
    prove digits.map(digit => digit.press) == found
  }
}
