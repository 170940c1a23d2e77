// Tells from a job's name whether it's watering, and so whether rain can do it for her. A doubtful
// name isn't, since a needless reminder does less harm than a job that never falls due.
import ./words

// Work that rain doesn't do, and the equipment for watering.
const other_work: List<Text> = [
  "adjust", "buy", "change", "check", "clean", "deadhead", "divide", "drain", "empty", "feed",
  "fertilise", "fertiliser", "fertilize", "fertilizer", "fill", "filter", "fix", "flush", "harvest",
  "increase", "inspect", "level", "manure", "mulch", "npk", "pinch", "prune", "pump", "reduce",
  "refill", "repair", "repot", "resume", "review", "rotate", "soluble", "sow", "spray", "stake",
  "stop", "tank", "test", "thin", "timer", "transplant", "trim", "weed",
]

// After one of these, `watering` is only something that the job's name mentions.
const linking_words: List<Text> = [
  "about", "after", "and", "at", "before", "between", "by", "during", "for", "from", "if", "no",
  "not", "of", "on", "or", "post", "the", "then", "to", "until", "when", "while", "with", "without",
]

// In `Water with …`, anything else is taken for a feed.
const plain_water: List<Text> = ["bottle", "bucket", "can", "hose", "jug", "mug", "pipe", "rose"]

const and_signs = ascii_set("&+/")

pub fn is_named(name: Str) -> Bool {
  key = words.key(name.split_in(and_signs).list().join(" and "))
  (begins_with_water(name, key) or ends_with_watering(key)) and not names_other_work(key)
}

fn begins_with_water(name: Str, key: [Text]) -> Bool {
  is_compound = name.words().first() is some(word) and word.has('-')
  adds_work = key is [_, "and" | "or", ..] or key.has("then")
  adds_feed = key.find("with") is some(at) and not key[at..].any(word => plain_water.has(word))
  key is ["water", ..] and not (is_compound or adds_work or adds_feed or begins_with_label(name))
}

// `Water lily: divide` names a thing, and then the work. `Water mint: 2 litres` doesn't.
fn begins_with_label(name: Str) -> Bool {
  [":", " - ", " – "].any(mark => {
    (label, some(rest)) = name.cut_text(mark) else return false
    words.key(label).size > 1 and not words.starts_with_digit(rest.trim())
  })
}

fn ends_with_watering(key: [Text]) -> Bool {
  key.last() is some("watering") and not key.any(word => linking_words.has(word))
}

// In `Water after repotting`, the other work only says when.
fn names_other_work(key: [Text]) -> Bool {
  any at, word in key {
    key[..at].last() is not some("after" | "before")
      and other_work.any(work => word == work or words.is_ing_form(word, work))
  }
}
