#!/bin/sh
# A program whose claims rely on this package's has to prove those again, without the proofs that are
# saved here. This checks that it can. Run it from the package's top after a change to a proof.
set -e
package=$(pwd)
program=$(mktemp -d)
trap 'rm -rf "$program"' EXIT

stet new "$program" tool empty
cd "$program"
stet add "$package" local/slowspeech
cat > src/main.stet <<'END'
import local/slowspeech { Stretcher }

fn whole(samples: [i16]) -> List<i16> {
  claim result.size == 2 * samples.size

  slowspeech.stretch(samples, 16_000, 50)
}

fn streamed(first: [i16], second: [i16]) -> List<i16> {
  claim result.size == 2 * (first.size + second.size)

  var stretcher = Stretcher(16_000, 50), out = List<i16>()
  stretcher.push(first, edit out)
  stretcher.push(second, edit out)
  stretcher.finish(edit out)
  out
}

fn main() { Console.print("{whole([1, 2, 3]) == streamed([1], [2, 3])}") }
END

stet prove --thorough
stet prove deps
