// Times a course of ten-minute recordings, each slowed to 50% and to 75%, whole and as a stream.
// The argument is how many times to repeat the course.
//
//     stet build bench/course.stet -o tmp/course && tmp/course 20

import ./runs { minute_of_speech, streamed, time, whole }

fn main() {
  repeats = Env.args().first()?.to_int() else 1
  var total = 0s
  for rate in [16_000, 44_100, 48_000] {
    samples = minute_of_speech(rate).repeat(10)
    for speed in [50, 75] {
      title = "{rate} Hz, {speed}%"
      total += time("{title}, whole", repeats, () => whole(samples, rate, speed))
      total += time("{title}, stream", repeats, () => streamed(samples, rate, speed, 1024))
    }
  }

  Log.line("{total.micros()} us for the course")
}
