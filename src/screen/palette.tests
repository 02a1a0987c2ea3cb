import colors

// How bright one of a terminal's 216 mixed colors is, from 0 for black to 1 for white.
fn luminance(style: Style) -> F64 {
  :numbered(number) = style.color else panic("a named color is whatever the terminal makes it")
  levels =
    [0.0, 95.0, 135.0, 175.0, 215.0, 255.0].map(level => colors.srgb_to_linear(level / 255.0))
  mix = Int(number) - 16
  0.2126 * levels[mix / 36] + 0.7152 * levels[mix / 6 % 6] + 0.0722 * levels[mix % 6]
}

test "lookalikes have the contrast that WCAG asks of text, on white and on black" {
  light = luminance(each(lookalike, accused_lookalike))
  expect 1.05 / (light + 0.05) >= 4.5 and (light + 0.05) / 0.05 >= 4.5
}
