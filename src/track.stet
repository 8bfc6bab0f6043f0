// The sound that a run listens to.
import ./wav { Audio, Channel, SampleRate }

// With no channel, it's the mix of them all.
pub data Track { audio: Audio, channel: Channel? } where (channel else 1) <= audio.format.channels

pub fn Track.new(audio: Audio, channel: Channel? = none) -> Track {
  claim result.audio == audio and result.channel == channel

  Track { audio, channel }
}

pub fn Track.rate(self) -> SampleRate { @audio.format.sample_rate }

// Returns `count` samples in a row, from the frame `start` on.
pub fn Track.samples(self, start: Size, count: Size) -> List<F64> {
  @audio.samples(start, count, @channel)
}

// A window that would run past an end of the recording is moved to fit.
pub fn Track.window(self, start: Int, size: Size) -> List<F64> {
  @samples(start.clamp(0, @audio.frame_count() - size), size)
}
