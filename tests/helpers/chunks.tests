// Cuts an input into chunks and pushes them, for the other tests to share.

import slowspeech { Changes, Speed, Stretcher }
import ./changes { each_speed }

// Some samples to push, and any speed to set before them.
pub data Chunk { samples: [i16], speed: Speed? = none }

// Whether a stream's output is appended to one list, or each chunk's goes to a new one.
pub type Output = one_list | new_lists

// A chunk of each size, and then one with the rest. They set no speed.
pub fn cut(input: [i16], sizes: [Int]) -> List<Chunk> {
  var chunks = List<Chunk>(), at = 0
  for size in sizes + [input.size] {
    samples = input[at..].first_items(size)
    chunks.push(Chunk { samples })
    at += samples.size
  }

  chunks
}

// Chunks of one size, cut short at each change. Every one sets its speed.
pub fn cut_at_changes(input: [i16], speed: Speed, changes: Changes, size: Int) -> List<Chunk> {
  speeds = each_speed(input.size, speed, changes)
  var chunks = List<Chunk>(), at = 0
  while at < input.size {
    ahead = speeds[at..].first_items(size)
    count = ahead.find_where(next => next != speeds[at]) else ahead.size
    chunks.push(Chunk { samples: input[at..][..count], speed: speeds[at] })
    at += count
  }

  chunks
}

pub fn push_all(
  edit stretcher: Stretcher,
  chunks: [Chunk],
  edit out: List<i16>,
  output: Output = :one_list,
) {
  for chunk in chunks {
    if chunk.speed is some(speed) { stretcher.set_speed(speed) }
    match output {
      :one_list => stretcher.push(chunk.samples, edit out)
      :new_lists => {
        var ready = List<i16>()
        stretcher.push(chunk.samples, edit ready)
        out.extend(ready)
      }
    }
  }
}

// The whole output of a stream that starts at `speed`.
pub fn streamed(chunks: [Chunk], rate: Int, speed: Speed, output: Output = :one_list) -> List<i16> {
  var stretcher = Stretcher(rate, speed), out = List<i16>()
  push_all(edit stretcher, chunks, edit out, output)
  stretcher.finish(edit out)
  out
}
