test tokens {
  "Amma's", :whole_words  => [:word("amma's")]
  "Amma's", :bare_words   => [:word("amma"), :word("s")]
  "Amma's", :amounts      => [:word("amma"), :word("s")]
  "12mm", :whole_words    => [:word("12mm")]
  "12mm", :bare_words     => [:word("12mm")]
  "12mm", :amounts        => [:number("12"), :word("mm")]
  "1,5", :whole_words     => [:word("1"), :sign(","), :word("5")]
  "1,5", :bare_words      => [:word("1"), :divider(:comma), :word("5")]
  "1,5", :amounts         => [:number("1,5")]
  "5-10", :whole_words    => [:word("5-10")]
  "5-10", :bare_words     => [:word("5"), :word("10")]
  "5-10", :amounts        => [:number("5-10")]
  "**No☂**", :whole_words => [:word("no☂")]
  "**No☂**", :bare_words  => [:word("no"), :sign("☂")]
  "**No☂**", :amounts     => [:word("no"), :sign("☂")]
  "a. * (b", :whole_words => [:word("a"), :sign("*"), :sign("("), :word("b")]
  "a. * (b", :bare_words  => [:word("a"), :divider(:other), :word("b")]
  "a. * (b", :amounts     => [:word("a"), :sign("("), :word("b")]
}

expect tokens("Fern - **un-covered** (isn't, No☂)", :bare_words) == [
  :word("fern"),
  :divider(:other),
  :word("un"),
  :word("covered"),
  :divider(:other),
  :word("isn"),
  :word("t"),
  :divider(:comma),
  :word("no"),
  :sign("☂"),
  :divider(:other),
]

test "bare words make up the whole text, apart from what keeps them together" (text: Text) {
  var gaps = List<Str>(), end = 0
  for span in spans(text, :bare_words) {
    expect end <= span.start < span.end
    gaps.push(text[end..span.start])
    end = span.end
  }

  gaps.push(text[end..])
  for gap in gaps {
    expect gap is "-" | "–" or gap.chars.all(c => c.is_space() or "*_`#@[\{\"'“”‘’".contains("{c}"))
  }
}
