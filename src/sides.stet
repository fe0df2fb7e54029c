// Works out from their names which parts are each other's left and right twins.

// Each word for a left side, and its counterpart. The pairs of letters are for a front, rear, hind,
// back or middle limb.
const side_words: List<(Str, Str)> = [
  ("left", "right"),
  ("l", "r"),
  ("fl", "fr"),
  ("rl", "rr"),
  ("hl", "hr"),
  ("bl", "br"),
  ("ml", "mr"),
  ("lf", "rf"),
  ("lr", "rr"),
  ("lh", "rh"),
  ("lb", "rb"),
  ("lm", "rm"),
]

// These may follow an l or an r with no break, as in "lleg".
const limb_words: List<Str> = [
  "arm", "leg", "hip", "thigh", "knee", "shin", "ankle", "foot", "shoulder", "elbow", "wrist",
  "hand", "wheel",
]

// Parts are given by their numbers.
pub data Pair { left: Size, right: Size }

// No part is in more than one pair.
pub fn pair_up(names: [Text]) -> List<Pair> {
  spelled = names.map(name => words_of(name).flat_map(split_off_side))
  var unpaired = Map<List<Text>, Size>(), pairs = List<Pair>()
  for number, words in spelled { _ = unpaired.get_or_insert(words, number) }
  for left, words in spelled {
    if unpaired.get(words) != left { continue }
    twin = twin_spellings(words).first_where(spelling => unpaired.has(spelling)) else continue
    pairs.push(Pair { left, right: unpaired[twin] })
    _ = unpaired.swap_remove(words)
    _ = unpaired.swap_remove(twin)
  }

  pairs
}

// Whether a name says "left" or "right" in full. A lone letter might stand for something else.
pub fn is_plainly_sided(name: Str) -> Bool {
  words_of(name).any(word => word == "left" or word == "right")
}

// Whether a name has anything that could mean a side, even a lone letter.
pub fn may_be_sided(name: Str) -> Bool {
  words_of(name)
    .flat_map(split_off_side)
    .any(word => (right_for(word) else left_for(word)) is not none)
}

pub fn is_finger(name: Str) -> Bool {
  lowered = name.lower_ascii()
  ["finger", "jaw", "claw", "grip", "pincer", "knuckle"].any(word => lowered.contains(word))
}

// A mirror swaps every side in a name, as in "left_hand_right_finger". Failing that, just one word
// may be a side, as in "l_wrist_r", where r is for roll.
fn twin_spellings(words: [Text]) -> List<List<Text>> {
  var spellings = List<List<Text>>()
  for at, word in words {
    right = right_for(word) else continue
    spellings.push(words[..at] + [Text(right)] + words[at + 1..])
  }

  if spellings.is_empty() { return spellings }
  [words.map(word => Text(right_for(word) else left_for(word) else word))] + spellings
}

fn right_for(word: Str) -> Str? { side_words.first_where(each => each.0 == word)?.1 }
fn left_for(word: Str) -> Str? { side_words.first_where(each => each.1 == word)?.0 }

// Splits a name at punctuation, digits and capitals, so "LHip_yaw2" has l, hip, yaw and 2.
fn words_of(name: Str) -> List<Text> {
  var words = List<Text>(), start = 0
  for at in 0..=name.size {
    is_break =
      at == name.size or name[at] < 128 and not name[at].is_letter() and not name[at].is_digit()
    if not is_break and not (at > start and starts_word(name, at)) { continue }
    if at > start { words.push(name[start..at].lower_ascii()) }
    start = if is_break { at + 1 } else { at }
  }

  words
}

fn starts_word(name: [u8], at: Int) -> Bool {
  (previous, current) = (name[at - 1], name[at])
  if previous.is_digit() != current.is_digit() { return true }
  current is 'A'..='Z' and (previous is not 'A'..='Z' or name.get(at + 1) is some('a'..='z'))
}

// Splits a word such as "leftarm", "frontright" or "rleg".
fn split_off_side(word: Text) -> List<Text> {
  for side in ["left", "right"] {
    if word == side { break }
    if word.strip_prefix(side) is some(rest) { return [side, rest] }
    if word.strip_suffix(side) is some(rest) { return [rest, side] }
    if word.strip_prefix(side[..1]) is some(rest) and limb_words.has(rest) {
      return [side[..1], rest]
    }
  }

  [word]
}
