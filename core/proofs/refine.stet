// Why the refinement's rows and parts add up to whole frames.

part of refine

spec fn Three.added_to(self, other: Three) -> (Int, Int, Int) {
  (@a.value() + other.a.value(), @b.value() + other.b.value(), @c.value() + other.c.value())
}

proof fn head_is_added(target: [i16], frame: [i16], head: Int) {
  require 1 <= head <= 64 <= target.size <= frame.size <= Size.max_items()

  spec first = keep_first(load(target, 0), i16(head))
  spec second = keep_first(load(target, 32), i16(head - 32))
  claim dot(target, 0, frame, 0, head)
    == dot(first, 0, load(frame, 0), 0, 32) + dot(second, 0, load(frame, 32), 0, 32)
  claim Sums {}.value() == 0

  dot_of_rows(first, load(frame, 0), target, 0, frame, 0, min(head, 32))
  dot_of_rows(second, load(frame, 32), target, 32, frame, 32, head - 32)
  if head > 32 { dots_join(target, 0, frame, 0, 32, head - 32) }
}

proof fn rows_are_added(target: [i16], frame: [i16], at: Int) {
  require 0 <= at, at + 64 <= target.size <= frame.size <= Size.max_items()
  claim dot(target, 0, frame, 0, at + 64)
    == dot(target, 0, frame, 0, at)
      + dot(load(target, at), 0, load(frame, at), 0, 32)
      + dot(load(target, at + 32), 0, load(frame, at + 32), 0, 32)

  dot_gains_row(target, 0, frame, 0, at, load(target, at), load(frame, at))
  dot_gains_row(target, 0, frame, 0, at + 32, load(target, at + 32), load(frame, at + 32))
}

proof fn part_is_added(target: [i16], frame: [i16], at: Int, size: Int) {
  require 0 <= at, 0 <= size, at + size <= target.size <= frame.size
  claim dot(target, 0, frame, 0, at + size)
    == dot(target, 0, frame, 0, at) + dot(target[at..][..size], 0, frame[at..], 0, size)
}

// A frame's distance, from its product with the target and the energy that it has over the centre.
proof fn frame_is_scored(
  target: [i16],
  sound: [i16],
  at: Int,
  centre: Int,
  product: Int,
  gain: Int,
) {
  spec size = target.size

  require 0 <= at <= sound.size - size, product == dot(target, 0, sound[at..][..size], 0, size)
  require gain == energy(sound, at, size) - energy(sound, centre, size)

  claim product == dot(target, 0, sound, at, size)
  claim distance(target, 0, sound, at, size)
    == energy(target, 0, size) + energy(sound, centre, size) + gain - 2 * product
}
