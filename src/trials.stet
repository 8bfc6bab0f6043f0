// Tells what a rerun with other thresholds would report, without measuring the audio again.
part trials_lemmas

import ./blocks { keys_in, lasts, measure }
import ./detector
import ./fades
import ./hearing { Block }
import ./joining
import ./keypad { Key }
import ./presses { Press, Release }
import ./releases
import ./thresholds { Thresholds }
import ./track { Track }

// A trial can cost as much as a run, and there may be thousands. So their work is added up, in
// bytes of audio that are measured in a window. Trials that tune thresholds stop once the total
// reaches `tuning`. Those that confirm them can't be done without, so they go on until `in_all`.
pub data Budget {
  tuning: Int = 2_500_000_000,  // That takes about three seconds.
  in_all: Int = 5_000_000_000,
}

const work_per_block = 8

// Setting up a search costs as much as this many windows.
const windows_per_search = 20

// Whether each release was found.
type Answers = Map<Release, Bool>

// The blocks were measured under the wide thresholds. A second look doesn't depend on those, so
// they serve for any that are stricter.
pub type Trials {
  pub readonly track: Track,
  pub readonly wide: Thresholds,
  pub readonly blocks: [Block],
  // Most trials search for the same releases.
  known: Answers,
  budget: Budget,
  work_done: Int = 0,
}
  claim @blocks == measure(@track, @wide)
  claim are_right(@known, @track, @wide)

spec fn are_right(known: Answers, track: Track, limits: Thresholds) -> Bool {
  every release, answer in known {
    answer == releases.is_found(track, limits.min_gap_ms, release)
  }
}

pub fn Trials.new(
  track: Track,
  wide: Thresholds,
  blocks: [Block],
  reported: [Press],
  budget: Budget = Budget {},
) -> Trials {
  from track, blocks
  proved require blocks == measure(track, wide)
  proved require every later in 0..reported.size {
    every earlier in 0..later {
      if presses.is_repeat(reported, earlier, later) {
        releases.is_found(track, wide.min_gap_ms, :pause(reported[earlier].until(reported[later])))
      }
    }
  }

  claim result.track == track

  // The run has already found a pause between each two presses that repeat a key.
  var known = Answers()
  for at, later in reported {
    latest =
      reported[..at].find_last_where(press => press.key == later.key or not press.is_one_block())
    if latest is some(i) and reported[i].key == later.key {
      known[:pause(reported[i].until(later))] = true
    }
  }

  Trials { track, wide, blocks, known, budget }
}

// What a rerun would find, however much work that takes. It isn't counted against the budget.
pub fn Trials.presses_under(self, limits: Thresholds) -> List<Press> {
  require is_within(limits, @wide)

  join(keys_in(@blocks, limits), @track, limits, @known)
}

// Whether the press's key would be reported, overlapping it. Once the work has run out, this is
// only a guess.
pub fn Trials.would_report(edit self, wanted: Press, limits: Thresholds) -> Bool {
  require is_within(limits, @wide)

  if @work_done < @budget.tuning {
    @work_done += @blocks.size * work_per_block
    heard = keys_in(@blocks, limits)
    if @search_ahead(heard, limits, @budget.tuning) {
      return has_key_at(join(heard, @track, limits, @known), wanted)
    }
  }

  // Two blocks in a row are reported, unless another key is held right through them.
  is_held_in(@blocks, wanted, Thresholds { ..limits, min_blocks: max(limits.min_blocks, 2) })
}

// The last word on some thresholds. A rerun that hears too many digits reports none, so it also
// counts those.
pub fn Trials.confirms(edit self, wanted: Press, limits: Thresholds) -> Bool {
  require is_within(limits, @wide)
  claim if result { is_rerun_good(@track, limits, wanted) }

  heard = keys_in(@blocks, limits)
  if not @search_ahead(heard, limits, @budget.in_all) { return false }
  found = join(heard, @track, limits, @known)
  if found.size > keypad.max_digits or not has_key_at(found, wanted) { return false }

  proof trial_is_right(@track, limits, @wide, @blocks, wanted)
  true
}

// Makes and counts each search that joining these blocks will take, and keeps its answer. Returns
// false if the work that's been done reaches `max_work` first.
fn Trials.search_ahead(edit self, heard: [Key?], limits: Thresholds, max_work: Int) -> Bool {
  window_bytes = @track.audio.frames_in(fades.window_ms) * @track.audio.format.frame_bytes()
  var is_complete = true

  // Each answer decides what's asked next, so only a join can tell which searches it takes. Its
  // presses aren't used, since nothing is proved of a join whose closure edits something.
  _ = presses.join(joining.pieces_in(heard, @track, limits), release => {
    invariant are_right(@known, @track, @wide)

    if @known.get(release) is some(answer) { return answer }
    if @work_done >= max_work {
      is_complete = false
      return true
    }

    search = releases.search(@track, @wide.min_gap_ms, release)
    @work_done += (search.windows + windows_per_search) * window_bytes
    @known[release] = search.is_found
    search.is_found
  })

  is_complete
}

// Joins the blocks as a rerun would, but skips each search whose answer is known.
fn join(heard: [Key?], track: Track, limits: Thresholds, known: Answers) -> List<Press> {
  proved require are_right(known, track, limits)
  claim same as joining.join

  presses.join(joining.pieces_in(heard, track, limits), release => {
    known.get(release) else releases.is_found(track, limits.min_gap_ms, release)
  })
}

// Whether a run has at most 10,000 presses, one of which has the wanted key and overlaps it.
pub spec fn is_rerun_good(track: Track, limits: Thresholds, wanted: Press) -> Bool {
  opaque
  if detector.detect(track, limits) returns digits {
    digits.size <= 10_000 and any digit in digits {
      digit.key == wanted.key and digit.press.start < wanted.end and wanted.start < digit.press.end
    }
  }
}

fn has_key_at(found: [Press], wanted: Press) -> Bool {
  found.any(press => press.key == wanted.key and press.overlaps(wanted))
}

fn is_within(limits: Thresholds, wide: Thresholds) -> Bool {
  limits.min_level_db >= wide.min_level_db
    and limits.max_low_twist_db <= wide.max_low_twist_db
    and limits.max_high_twist_db <= wide.max_high_twist_db
    and limits.min_margin_db >= wide.min_margin_db
    and limits.min_purity_percent >= wide.min_purity_percent
    and limits.min_gap_ms == wide.min_gap_ms
}

// Whether `min_blocks` of the press's blocks in a row hold its key.
pub fn is_held_in(blocks: [Block], press: Press, limits: Thresholds) -> Bool {
  claim if result {
    any start in press.start..=press.end - limits.min_blocks {
      lasts(blocks, start, press.key, limits)
    }
  }

  var in_a_row = 0
  for at in press.start..press.end {
    invariant 0 <= in_a_row <= at - press.start
    invariant every i in at - in_a_row..at {
      i < blocks.size and hearing.holds_key(blocks[i], press.key, limits)
    }

    in_a_row = if hearing.key_in(blocks[at], limits) == press.key { in_a_row + 1 } else { 0 }
    if in_a_row == limits.min_blocks {
      prove lasts(blocks, at + 1 - in_a_row, press.key, limits)
      return true
    }
  }

  false
}
