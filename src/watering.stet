// Tells from a job's name whether it's watering, and so whether rain can do it for her. A doubtful
// name isn't, since a needless reminder does less harm than a job that never falls due.
import ./words

// Work that rain doesn't do, and the equipment for watering.
const other_work: List<Text> = [
  "adjust", "buy", "check", "clean", "deadhead", "drain", "empty", "feed", "fertilise",
  "fertiliser", "fertilize", "fertilizer", "fill", "filter", "fix", "flush", "harvest", "increase",
  "inspect", "level", "manure", "mulch", "npk", "pinch", "prune", "pump", "reduce", "refill",
  "repair", "repot", "resume", "review", "rotate", "soluble", "sow", "spray", "stop", "tank",
  "test", "thin", "timer", "transplant", "trim", "weed",
]

// After one of these, `watering` is only something that the job's name mentions.
const linking_words: List<Text> = [
  "about", "after", "and", "at", "before", "between", "by", "during", "for", "from", "if", "no",
  "not", "of", "on", "or", "post", "the", "then", "to", "until", "when", "while", "with", "without",
]

// `key` is the name's words.
pub fn is_named(name: Str, key: [Text]) -> Bool {
  (begins_with_water(name, key) or ends_with_watering(key)) and not names_other_work(key)
}

fn begins_with_water(name: Str, key: [Text]) -> Bool {
  is_compound = name.words().first() is some(word) and word.has('-')
  key is ["water", ..] and key is not [_, "and" | "or" | "then", ..] and not is_compound
}

fn ends_with_watering(key: [Text]) -> Bool {
  key.last() is some("watering") and not key.any(word => linking_words.has(word))
}

// In `Water after repotting`, the other work only says when.
fn names_other_work(key: [Text]) -> Bool {
  any at, word in key {
    key[..at].last() is not some("after" | "before")
      and other_work.any(work => word == work or words.is_ing_form(word, work))
  }
}
