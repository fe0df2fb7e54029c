// Works out from their names which parts are each other's left and right twins.

// Each word for a left side, and its counterpart. The pairs of letters are for a front, rear, hind,
// back or middle limb.
const side_words: List<(Str, Str)> = [
  ("left", "right"),
  ("l", "r"),
  ("fl", "fr"),
  ("rl", "rr"),
  ("hl", "hr"),
  ("bl", "br"),
  ("ml", "mr"),
  ("lf", "rf"),
  ("lr", "rr"),
  ("lh", "rh"),
  ("lb", "rb"),
  ("lm", "rm"),
]

// These may follow an l or an r with no break, as in "lleg".
const limb_words: List<Str> = [
  "arm", "leg", "hip", "thigh", "knee", "shin", "ankle", "foot", "shoulder", "elbow", "wrist",
  "hand", "wheel",
]

// Parts are given by their numbers.
pub data Pair { left: Size, right: Size }

// The places among a name's words of each lone l or r that's only a label, and not a side.
pub type Labels = List<Size>

// An arm's links may be lettered after its axes. So a lone letter is a label if swapping it names a
// part that's above or below this one.
pub fn labels_in(names: [Text], is_in_one_chain: fn(Size, Size) -> Bool) -> List<Labels> {
  var lettered = Map<List<Text>, List<Size>>()
  for part, name in names {
    words = words_of(name)
    if words.has("l") or words.has("r") { lettered.get_or_insert(words, []).push(part) }
  }

  var labels = List.filled(names.size, Labels())
  for words, parts in lettered {
    for at, word in words {
      if word is not "l" | "r" { continue }
      others = lettered.get(with_word(words, at, swapped(word))) else continue
      for part in parts {
        if others.any(other => is_in_one_chain(part, other)) {
          labels[part].push(words[..at].flat_map(split_off_side).size)
        }
      }
    }
  }

  labels
}

// No part is in more than one pair, and twins never differ in a letter that's a label for either.
pub fn pair_up(names: [Text], labels: [Labels]) -> List<Pair> {
  spelled = names.map(name => words_of(name).flat_map(split_off_side))
  var unpaired = Map<List<Text>, Size>(), pairs = List<Pair>()
  for number, words in spelled { _ = unpaired.get_or_insert(words, number) }
  for left, words in spelled {
    if unpaired.get(words) != left { continue }
    twin = twin_spellings(words, labels[left]).first_where(spelling => {
      unpaired.get(spelling) is some(right) and labels[right].all(at => spelling[at] == words[at])
    }) else continue

    pairs.push(Pair { left, right: unpaired[twin] })
    _ = unpaired.swap_remove(words)
    _ = unpaired.swap_remove(twin)
  }

  pairs
}

// Whether a name says "left" or "right" in full. A lone letter might stand for something else.
pub fn is_plainly_sided(name: Str) -> Bool {
  words_of(name).any(word => word == "left" or word == "right")
}

// Whether a name has anything that could mean a side, even a lone letter.
pub fn may_be_sided(name: Str) -> Bool {
  words_of(name)
    .flat_map(split_off_side)
    .any(word => (right_for(word) else left_for(word)) is not none)
}

pub fn is_finger(name: Str) -> Bool {
  lowered = name.lower_ascii()
  ["finger", "jaw", "claw", "grip", "pincer", "knuckle"].any(word => lowered.contains(word))
}

// A mirror swaps every side in a name, as in "left_hand_right_finger". Failing that, just one word
// may be a side, as in "l_wrist_r", where r is for roll.
fn twin_spellings(words: [Text], labels: Labels) -> List<List<Text>> {
  var spellings = List<List<Text>>()
  for at, word in words {
    right = right_for(word) else continue
    if not labels.has(at) { spellings.push(with_word(words, at, right)) }
  }

  if spellings.is_empty() { return spellings }
  var mirrored = words.map(word => Text(swapped(word)))
  for at in labels { mirrored[at] = words[at] }
  [mirrored] + spellings
}

fn with_word(words: [Text], at: Size, word: Str) -> List<Text> {
  words[..at] + [Text(word)] + words[at + 1..]
}

fn swapped(word: Str) -> Str { right_for(word) else left_for(word) else word }

fn right_for(word: Str) -> Str? { side_words.first_where(each => each.0 == word)?.1 }
fn left_for(word: Str) -> Str? { side_words.first_where(each => each.1 == word)?.0 }

// Splits a name at punctuation, digits and capitals, so "LHip_yaw2" has l, hip, yaw and 2.
fn words_of(name: Str) -> List<Text> {
  var words = List<Text>(), start = 0
  for at in 0..=name.size {
    is_break =
      at == name.size or name[at] < 128 and not name[at].is_letter() and not name[at].is_digit()
    if not is_break and not (at > start and starts_word(name, at)) { continue }
    if at > start { words.push(name[start..at].lower_ascii()) }
    start = if is_break { at + 1 } else { at }
  }

  words
}

fn starts_word(name: [u8], at: Int) -> Bool {
  (previous, current) = (name[at - 1], name[at])
  if previous.is_digit() != current.is_digit() { return true }
  current is 'A'..='Z' and (previous is not 'A'..='Z' or name.get(at + 1) is some('a'..='z'))
}

// Splits a word such as "leftarm", "frontright" or "rleg".
fn split_off_side(word: Text) -> List<Text> {
  for side in ["left", "right"] {
    if word == side { break }
    if word.strip_prefix(side) is some(rest) { return [side, rest] }
    if word.strip_suffix(side) is some(rest) { return [rest, side] }
    if word.strip_prefix(side[..1]) is some(rest) and limb_words.has(rest) {
      return [side[..1], rest]
    }
  }

  [word]
}
