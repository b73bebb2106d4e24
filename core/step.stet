// The pieces that the output is made of.

import ../model/mixing { Source, blended, copied, render }
import ./blend { Weight }
import ./buffer { Span, Window }

// A span of input that's copied. If there's a landing, a hop follows, which blends the input
// after the span into the input after the landing.
pub data Step { copied: Span, landing: Size? }

// How many samples it adds to the output.
pub spec fn Step.size(self, hop: Int) -> Int { @end(hop) - @copied.start }

// Where each of them comes from.
pub spec fn Step.sources(self, hop: Int) -> [Source] {
  copied(@copied.start, @copied.end)
    + if @landing is some(landing) { blended(@copied.end, landing, hop) } else { [] }
}

// It plays no input after this position.
pub spec fn Step.end(self, hop: Int) -> Int {
  @copied.end + if @landing is none { 0 } else { hop }
}

// Whether all the input that it plays lies between two positions.
pub spec fn Step.lies_between(self, start: Int, end: Int, hop: Int) -> Bool {
  start <= @copied.start
    and @end(hop) <= end
    and if @landing is some(landing) { start <= landing <= @copied.end }
}

// Appends the step's sound to `out`.
pub fn Step.play(self, input: Window, weights: [Weight], edit out: List<i16>) {
  proved require @lies_between(input.start, input.end(), weights.size)
  proved require blend.is_window(weights)
  claim out == old out + render(input.whole, @sources(weights.size))

  out.extend(input.between(@copied.start, @copied.end))
  landing = @landing else return
  onward = input.between(@copied.end, @copied.end + weights.size)
  at = out.size
  out.grow_by(weights.size, 0)
  blend.blend_into(onward, input.between(landing, landing + weights.size), weights, edit out[at..])
}
