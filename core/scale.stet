// The lengths that the stretcher works with, in samples. Each is a multiple of one unit of about
// 0.25 ms, so they last about as long at every sample rate.

// Samples per second, from a telephone's to the highest that recorders use.
pub type SampleRate = Int where 8000 <= it <= 384_000

pub const max_unit = 96
pub const hop_units = 40
pub const frame_units = 80
pub const reach_units = 64

// How many blocks the schedule remembers, which is about half a second. It's a ring, so a power of
// two is the quickest.
pub const kept_blocks = 256

// How many a stream's buffer holds. The schedule has to reach back over all of them, so this has to
// be fewer. With 8 fewer, a Stretcher fits in 52 KB at 48 kHz.
pub const buffer_blocks = kept_blocks - 8

// A unit is the number of samples that make one sample of the reduced-rate copy.
pub type Unit = Int where 2 <= it <= max_unit
pub data Scale { unit: Unit }

// The unit is rounded up, so that the search never reaches less far than 16 ms.
pub fn Scale.new(rate: SampleRate) -> Scale { Scale { unit: rate.ceil_div(4000) } }

// 2 ms: the input is handled a block at a time, however it arrives.
pub fn Scale.block(self) -> Int { 8 * @unit }

// 4 ms: the length of the fade at the end of a slowed clip.
pub fn Scale.fade_out(self) -> Int { 16 * @unit }

// 10 ms: the distance between frames in the output, and the length of their overlap.
pub fn Scale.hop(self) -> Int { hop_units * @unit }

// 20 ms.
pub fn Scale.frame(self) -> Int { frame_units * @unit }

// 16 ms: the width of a search, which holds a whole period of any voice above 62.5 Hz.
pub fn Scale.reach(self) -> Int { reach_units * @unit }

// 36 ms: the least sound that can be made to last for as long as we like. It holds a search's
// width, a hop to blend into it and a hop to blend out again.
pub fn Scale.gap(self) -> Int { @reach() + 2 * @hop() }

// 48 ms: the most sound before a transient that's copied along with it. That's longer than a gap,
// so the gap before it is clear of a vowel that ends anywhere in the last one. More would keep
// clear of a vowel that dies away slowly, but it all adds to a stream's delay, and 50 ms are
// allowed for it.
pub fn Scale.longest_run_up(self) -> Int { 192 * @unit }

// 84 ms: a hop that's this far before the next transient doesn't depend on where that is.
pub fn Scale.look_ahead(self) -> Int { @gap() + @longest_run_up() }

expect Scale(8000).frame() == 160 and Scale(48_000).frame() == 960
expect Scale(44_100).frame() == 960
