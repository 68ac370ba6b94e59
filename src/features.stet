// The lists that players hold, and how one is copied with a mistake.

const feature_count = 6
const value_count = 4

// Any two originals differ in at least this many features, so that neither passes for a fresh copy
// of the other.
pub const min_difference_between_originals = 3

// The first three are features, and the rest are manners. The rules treat them alike.
pub table Feature | verb: Str | words: [Str; 4] {
  eyes            | "are"     | ["amber", "green", "grey", "violet"]
  hat             | "is a"    | ["beret", "bonnet", "bowler", "fez"]
  flower          | "is a"    | ["daisy", "rose", "thistle", "tulip"]
  greeting        | "is a"    | ["bow", "curtsy", "salute", "wink"]
  laugh           | "is a"    | ["cackle", "giggle", "snort", "wheeze"]
  walk            | "is a"    | ["shuffle", "skip", "strut", "waddle"]
}

// A position in a feature's `words`.
pub type Value = Int where 0 <= it < value_count

pub fn Feature.word(self, value: Value) -> Str { @words[value] }

pub fn Feature.value_of(self, word: Str) -> Value? { Value.of(try @words.find(word)) }

// One entry that a list could have, such as a fez for a hat.
pub data Detail { feature: Feature, value: Value }

pub fn Detail.word(self) -> Str { @feature.word(@value) }

// No two features share a word, so a word is enough.
pub fn detail_named(word: Str) -> Detail? {
  for feature in Feature.all {
    if feature.value_of(word) is some(value) { return Detail { feature, value } }
  }

  none
}

// One player's list.
pub data Looks { values: [Value; feature_count] }

pub fn Looks.value(self, feature: Feature) -> Value { @values[Int(feature)] }

pub fn Looks.differences(self, other: Looks) -> List<Feature> {
  claim result.size == distance(self, other)

  Feature.all.filter(feature => @value(feature) != other.value(feature))
}

// Counts the features in which two lists differ. It's spelled out, so that claims don't depend on
// the code that they check.
pub spec fn distance(a: Looks, b: Looks) -> Int {
  mismatch(a, b, 0)
    + mismatch(a, b, 1)
    + mismatch(a, b, 2)
    + mismatch(a, b, 3)
    + mismatch(a, b, 4)
    + mismatch(a, b, 5)
}

spec fn mismatch(a: Looks, b: Looks, at: Int) -> Int {
  if a.values.get(at) == b.values.get(at) { 0 } else { 1 }
}

// Draws a list for an original. A table has at most eight others, which rule out under a third of
// all lists, so this takes few tries.
pub fn draw_unlike(others: [Looks]) -> Looks {
  claim every other in others { distance(other, result) >= 3 }

  loop {
    var looks = Looks { values: [0; feature_count] }
    for at in 0..feature_count { looks.values[at] = Random.below(value_count) }
    if others.all(other => looks.differences(other).size >= min_difference_between_originals) {
      return looks
    }
  }
}

// Copies a list, and gets one feature wrong. Every possible mistake is equally likely.
pub fn miscopy(source: Looks) -> Looks {
  claim distance(source, result) == 1

  at = Random.below(feature_count)
  var looks = source
  looks.values[at] = (source.values[at] + 1 + Random.below(value_count - 1)) % value_count
  looks
}
