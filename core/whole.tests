import ../tests/helpers/sounds { Pieces, phrase, render }

fn expect_same_in_sections(input: [i16], speed: Speed, section: SectionSize) {
  at_once = stretch(input, Scale(8000), speed, section_steps)
  expect stretch(input, Scale(8000), speed, section) == at_once
}

test "any input is the same in sections" (pieces: Pieces, speed: Speed, section: u8) {
  expect_same_in_sections(render(pieces), speed, 1 + Int(section) % 8)
}

test "a phrase is the same in sections" {
  expect_same_in_sections(phrase(8000, 120.0), each(50, 75, 100), each(1, 2, 7, 100))
}
