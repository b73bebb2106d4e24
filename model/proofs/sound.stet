// How pieces and sums of sound split and join.

part of sound

pub proof fn dots_join(a: [Int], i: Int, b: [Int], j: Int, first: Int, second: Int) {
  require first >= 0, second >= 0
  claim dot(a, i, b, j, first + second)
    == dot(a, i, b, j, first) + dot(a, i + first, b, j + first, second)
  decreases second

  if second > 0 { dots_join(a, i, b, j, first, second - 1) }
}

// Two rows that begin with `size` samples of two sounds, and of which the first is then silent.
pub proof fn dot_of_rows(x: [Int], y: [Int], a: [Int], i: Int, b: [Int], j: Int, size: Int) {
  require size <= x.size
  require every k in 0..size {
    x[k] == sample(a, i + k) and sample(y, k) == sample(b, j + k)
  }

  require every k in max(size, 0)..x.size { x[k] == 0 }
  claim every n in 0..=x.size { dot(x, 0, y, 0, n) == dot(a, i, b, j, min(n, size)) }
  claim dot(x, 0, y, 0, x.size) == dot(a, i, b, j, size)
}

// A sum of products goes on with two rows that hold the next samples.
pub proof fn dot_gains_row(a: [Int], i: Int, b: [Int], j: Int, done: Int, x: [Int], y: [Int]) {
  require done >= 0, x.size == 32, y.size == 32
  require every k in 0..32 {
    x[k] == sample(a, i + done + k) and y[k] == sample(b, j + done + k)
  }

  claim dot(a, i, b, j, done + 32) == dot(a, i, b, j, done) + dot(x, 0, y, 0, 32)
}

pub proof fn energy_slides(sound: [Int], start: Int, size: Int) {
  require size >= 0

  spec (lost, gained) = (sample(sound, start), sample(sound, start + size))
  claim energy(sound, start + 1, size) == energy(sound, start, size) + gained * gained - lost * lost
}

pub proof fn distances_agree(target: [Int], a: [Int], b: [Int], at: Int, size: Int) {
  require every k in at..at + size { sample(a, k) == sample(b, k) }
  claim distance(target, 0, a, at, size) == distance(target, 0, b, at, size)
  decreases size

  if size > 0 { distances_agree(target, a, b, at, size - 1) }
}

pub proof fn distance_by_dots(a: [Int], i: Int, b: [Int], j: Int, size: Int) {
  claim distance(a, i, b, j, size)
    == energy(a, i, size) + energy(b, j, size) - 2 * dot(a, i, b, j, size)
  decreases size

  if size > 0 { distance_by_dots(a, i, b, j, size - 1) }
}

// The sums of the squared samples before a position, and of the squared steps up to it.
pub spec fn squares_to(sound: [Int], end: Int) -> Int { energy(sound, 0, end) }
pub spec fn steps_to(sound: [Int], end: Int) -> Int { distance(sound, 1, sound, 0, end) }

pub proof fn sums_grow(sound: [Int], start: Int, end: Int) {
  require start <= end
  claim squares_to(sound, start) <= squares_to(sound, end)
  claim steps_to(sound, start) <= steps_to(sound, end)
  decreases end - start

  if start < end { sums_grow(sound, start, end - 1) }
}

pub proof fn piece_has_its_sums(sound: [i16], start: Int, size: Int) {
  require start >= 0, 0 < size <= sound.size - start

  spec part = piece(sound, start, size)
  claim every n in 0..=size {
    energy(part, 0, n) == squares_to(sound, start + n) - squares_to(sound, start)
  }

  claim every n in 0..size {
    distance(part, 1, part, 0, n) == steps_to(sound, start + n) - steps_to(sound, start)
  }
}
