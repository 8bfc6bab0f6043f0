// Tells what a rerun with other thresholds would report, without measuring the audio again.
import ./detector
import ./hearing { Block }
import ./keypad
import ./pauses
import ./presses { Press }
import ./thresholds { Thresholds }
import ./wav { Audio, Channel }

// A trial can cost as much as a run, and there may be thousands. So they share this much work,
// which takes about three seconds. Its unit is a byte of audio that's measured in one window.
const max_work = 2_500_000_000
const work_per_block = 8

// Setting up a search for a pause costs as much as this many windows.
const windows_per_search = 80

// The blocks were measured under the wide thresholds. A second look doesn't depend on those, so
// they serve for any that are stricter and have the same gap.
pub type Trials {
  audio: Audio,
  channel: Channel?,
  blocks: [Block],
  // Whether a press was let go before some block. Most trials ask about the same ones.
  is_let_go: Map<(Press, Size), Bool>,
  work_left: Int,
}

pub fn Trials.new(
  audio: Audio,
  channel: Channel?,
  blocks: [Block],
  reported: [Press],
  work: Int = max_work,
) -> Trials {
  from audio, blocks

  // The run has already found a pause between each two presses that repeat a key.
  var is_let_go = Map<(Press, Size), Bool>()
  for at, later in reported {
    latest = reported[..at].last_where(press => press.key == later.key or not press.is_one_block())
    if latest is some(earlier) and earlier.key == later.key {
      is_let_go[(earlier, later.start)] = true
    }
  }

  Trials { audio, channel, blocks, is_let_go, work_left: work }
}

// Whether the press's key would be reported, overlapping it. Once the work has run out, this only
// says yes where that's certain without a trial.
pub fn Trials.would_report(edit self, wanted: Press, limits: Thresholds) -> Bool {
  // A single block may be taken into another key's press, but two in a row never are.
  if is_held_in(@blocks, wanted, Thresholds { ..limits, min_blocks: max(limits.min_blocks, 2) }) {
    return true
  }

  found = @run(limits) else return false
  found.any(press => press.key == wanted.key and press.overlaps(wanted))
}

// Whether a rerun is sure to have few enough digits to report them.
pub fn Trials.would_finish(edit self, limits: Thresholds) -> Bool {
  @pieces(limits).size <= keypad.max_digits
    or @run(limits) is some(found) and found.size <= keypad.max_digits
}

// Whether `min_blocks` of the press's blocks in a row hold its key.
pub fn is_held_in(blocks: [Block], press: Press, limits: Thresholds) -> Bool {
  var in_a_row = 0
  for at in press.start..press.end {
    in_a_row = if hearing.key_in(blocks[at], limits) == press.key { in_a_row + 1 } else { 0 }
    if in_a_row == limits.min_blocks { return true }
  }

  false
}

fn Trials.pieces(self, limits: Thresholds) -> List<Press> {
  presses.find(
    @blocks.map(block => hearing.key_in(block, limits)),
    limits.min_blocks,
    detector.gap_blocks(@audio.format.sample_rate, limits.min_gap_ms),
  )
}

// Returns none if the work runs out.
fn Trials.run(edit self, limits: Thresholds) -> List<Press>? {
  if @work_left <= 0 { return none }
  @work_left -= @blocks.size * work_per_block

  pieces = @pieces(limits)
  window_bytes = @audio.frames_in(pauses.window_ms) * @audio.format.frame_bytes()
  var is_known = true
  found = presses.join(pieces, (press, next_start) => {
    if @is_let_go.get((press, next_start)) is some(answer) { return answer }
    if @work_left <= 0 {
      is_known = false
      return true
    }

    search = detector.search_after(@audio, @channel, limits, press, next_start)
    @work_left -= (search.windows + windows_per_search) * window_bytes
    @is_let_go[(press, next_start)] = search.has_pause
    search.has_pause
  })

  if is_known { found } else { none }
}
