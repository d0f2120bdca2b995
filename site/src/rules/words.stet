// The built-in word list. Every word is in capitals.
pub const shortest = 2
pub const longest = 5

pub type Word = Text where shortest <= it.size <= longest

const everyday_text: Str = embed "everyday_words.txt"
const other_text: Str = embed "other_words.txt"

// Routes are made of these, so that no level depends on a word that few people know.
pub const everyday: List<Word> = split(everyday_text)

pub const listed: Set<Word> = Set.of(everyday + split(other_text))
const everyday_set: Set<Word> = Set.of(everyday)

// A player may bite these, but no hint spells them.
const rude: Set<Word> =
  Set.of(split("ASS BUTT COCK COCKS CRAP DAMN FART ORGY PRICK SEX SEXY TIT TITS"))

// One word for each sorted run of letters. Everyday words are listed first, so they're preferred.
const by_letters: Map<List<u8>, Text> = index_by_letters()

fn index_by_letters() -> Map<List<u8>, Text> {
  var index = Map<List<u8>, Text>()
  for word in listed { _ = index.get_or_insert(word.bytes.sorted(), word) }
  index
}

fn split(text: Str) -> List<Word> {
  text.words().list().map(word => Word.of(Text(word)) else panic("a word is too short or too long"))
}

pub fn is_listed(word: Str) -> Bool {
  claim if result { 2 <= word.size <= 5 }

  listed.has(word)
}

pub fn is_everyday(word: Str) -> Bool { everyday_set.has(word) }
pub fn is_rude(word: Str) -> Bool { rude.has(word) }

// A listed word that uses just these letters, if there is one.
pub fn unscramble(letters: [u8]) -> Text? { by_letters.get(letters.sorted()) }

// The word itself unless it's rude, and then another of the same letters, if one isn't rude too.
pub fn polite_spelling(word: Str) -> Text? {
  if not is_rude(word) { return word }
  for other in listed {
    if not is_rude(other) and is_rearrangement(other, word) { return other }
  }

  none
}

// Whether the word uses each of the letters exactly once.
pub fn is_rearrangement(word: [u8], letters: [u8]) -> Bool {
  claim result == is_permutation(word, letters)

  word.sorted() == letters.sorted()
}
