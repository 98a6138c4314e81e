// Makes a WAV file in which everyone goes round at least twice, and they end on a held chord.
import ../music/ending { Ending }
import ../music/round { Round }
import ./choir { Choir }
import ./part { Part }

const seconds_of_echo = 1.0
const frames_a_block = 64
const channels = 2
const bytes_a_frame = 2 * channels

pub fn record(finished: Round, rate: u32 = 24_000) -> List<u8> {
  tune = finished.draft
  ticks = Ending.of(finished).stops - tune.notes[0].start
  seconds = F64(ticks) / tune.dials.ticks_per_second() + seconds_of_echo

  var singers = Choir(F64(rate))
  singers.follow(:sing(Part(finished, ends: true), []))
  var block = List.filled(frames_a_block * channels, F32(0.0)), samples = List<u8>()
  while F64(samples.size / bytes_a_frame) < seconds * F64(rate) {
    singers.fill(edit block)
    for sample in block {
      samples.put_le16(u16.wrap((F64(sample) * 32767.0).to_int_clamped(-32767, 32767)))
    }
  }

  wav_header(rate, u32(samples.size)) + samples
}

fn wav_header(rate: u32, data_size: u32) -> List<u8> {
  var header = List<u8>()
  header.extend("RIFF")
  header.put_le32(36 + data_size)  // This counts the bytes that follow it.
  header.extend("WAVEfmt ")
  header.put_le32(16)  // The format takes this many bytes.
  header.put_le16(1)   // The samples aren't compressed.
  header.put_le16(channels)
  header.put_le32(rate)
  header.put_le32(rate * bytes_a_frame)
  header.put_le16(bytes_a_frame)
  header.put_le16(16)  // Each sample has this many bits.
  header.extend("data")
  header.put_le32(data_size)
  header
}
