test "an amount is a number with mm or cm, or alone after the date" {
  text = each(
    " 12.5 mm",
    " 12.500MM.",
    ": 1.25 cm, evening storm",
    " - 1.25cm",
    " 12.5",
    ", 12.5, heavy",
    " **12.5**",
    " “12.5”",
    " storm (12.5 mm)",
    " 18:00 - 12.5 mm",
    " 2 showers, 12.5 mm",
    " storm—12.5\u{a0}mm",
    " 5-10 mm forecast, got 12.5 mm",
  )
  expect read("{text}\r\n") == :rain(12.5)
}

expect read(each(" .5 mm", " 0.05 cm")) == :rain(0.5)
expect read(" 0.001 mm") == :rain(0.001)
expect read(" approx.5 mm") == :rain(5)

test "other rain is unmeasured" {
  text = each(
    "",
    "drizzle",
    "5-10 mm",
    "5–10mm",
    "5—10 mm",
    "5 - 10 mm",
    "5 -- 10 mm",
    "5 to 10 mm",
    "0-5 mm",
    "5 or 6 cm",
    "5-10",
    "1 inch",
    "1\"",
    "1/2 cm",
    "1,5 mm",
    "0,5 mm",
    "2,0 mm",
    "1,000 mm",
    "<1 mm",
    "-5 mm",
    "1e3 mm",
    "0.0001 mm",
    "1.2.3 mm",
    "2 showers",
    "00:30",
    "80%",
    "99999999999999999999 mm",
  )
  expect read(" {text}") == :rain(none)
}

test "a figure with commas is unmeasured rain, unless all of it is zero" {
  figure = each("0", "00", "2", "10") + each(",0", ",5", ",000", ",050") + each("", ",000", ".0")
  text = each(" {figure}", " {figure} mm", " {figure}cm, evening", " storm, {figure} mm")
  is_zero = figure.chars.all(c => c is '0' | ',' | '.')
  expect read(text) == if is_zero { :dry } else { :rain(none) }
}

expect read(each(" 0", ", 0", " 0.0000 mm", " dry morning, 5-10 mm at night")) == :dry

expect read(each(" storm—0 mm", " = 0")) == :dry
expect read(" 2 showers—0 mm") == :rain(0)

test "two amounts are refused, and so is rain after a dry start" {
  text = each(
    "5 mm, then 7 mm",
    "5, then 1cm",
    "5 mm to 10 mm",
    "0 mm, 0 mm",
    "0, 20 mm at night",
    "dry morning, 20 mm at night",
    "no rain until 0.1mm at six",
    "hot, dry, 2 cm later",
  )
  expect read(" {text}") fails Unreadable { .. }
}

test "any text is read or refused" (text: Text) {
  _ = read(text) catch _ { return }
}
