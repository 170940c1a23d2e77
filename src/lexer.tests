test tokens {
  "Amma's", :whole_words  => [:word("amma's")]
  "Amma's", :amounts      => [:word("amma"), :word("s")]
  "12mm", :whole_words    => [:word("12mm")]
  "12mm", :amounts        => [:number("12"), :word("mm")]
  "1,5", :whole_words     => [:word("1"), :sign(","), :word("5")]
  "1,5", :amounts         => [:number("1,5")]
  "5-10", :whole_words    => [:word("5-10")]
  "5-10", :amounts        => [:number("5-10")]
  "**No☂**", :whole_words => [:word("no☂")]
  "**No☂**", :amounts     => [:word("no"), :sign("☂")]
  "a. * (b", :whole_words => [:word("a"), :sign("*"), :sign("("), :word("b")]
  "a. * (b", :amounts     => [:word("a"), :sign("("), :word("b")]
}
