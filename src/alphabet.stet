// An archive's alphabet, and the sort keys that it gives to names.
//
// A name is read as a row of symbols. In order, those are the gap, which stands for any run of
// spaces and punctuation, the digits, the alphabet's letters, and all other characters by code
// point. Case makes no difference, and nor does whether an accent is a character of its own.
import unicode

// Keys compare as plain bytes. A symbol is its rank in one byte if that's below `wide_lead`, and
// otherwise `wide_lead` and three bytes, each of which has its top bit set and 7 bits of the rank.
pub type Key = List<u8>

pub const gap = 0
const wide_lead = 0x7f

pub type Alphabet {
  pub readonly letters: Text,  // as supplied, in lower case and without separators
  ranked: List<Char>,          // the gap, the digits and the letters
  ranks: Map<Char, Int>,
}

pub type Problem = no_letters | not_a_letter(Char) | repeated(Char) | combining

pub Problem is Shown {
  fn text(self) -> LogLine {
    match self {
      :no_letters => "the alphabet has no letters"
      :not_a_letter(c) => "the alphabet has {c}, which isn't a letter"
      :combining => "the alphabet has an accent or a letter that combines with the one before it"
      :repeated(c) => "the alphabet has {c} in two places"
    }
  }
}

// Reads the letters in order. Spaces and commas are ignored, and "Aa" counts as one letter.
pub fn Alphabet.parse(text: Str) -> Alphabet {
  var letters = List<Char>()
  for c in folded(text).chars {
    if c.is_space() or c == ',' or letters.last() == c { continue }
    if is_gap(c) { fail Problem.not_a_letter(c) }
    if letters.has(c) { fail Problem.repeated(c) }
    letters.push(c)
  }

  if letters.is_empty() { fail Problem.no_letters }

  // The letters are saved with nothing between them, and have to read back the same.
  joined = letters.map(c => "{c}").join("")
  if folded(joined) != joined { fail Problem.combining }

  ranked = " 0123456789".char_list().filter(c => not letters.has(c)) + letters
  var ranks = Map<Char, Int>()
  for rank, c in ranked { ranks[c] = rank }
  Alphabet { letters: joined, ranked, ranks }
}

// Returns the text in the one form that all its spellings share.
pub fn folded(text: Str) -> Text {
  if text.is_ascii() { text.lower_ascii() } else { unicode.fold_simple(unicode.nfc(text)) }
}

pub fn is_gap(c: Char) -> Bool {
  if Int(c) < 0x80 { return c is not '0'..='9' | 'a'..='z' | 'A'..='Z' }
  c.is_space() or unicode.category(c).label.starts_with("P")
}

// A key never begins or ends with a gap, and never has two in a row.
pub fn Alphabet.key(self, text: Str) -> Key {
  var key = Key(), is_after_gap = false
  for c in folded(text).chars {
    if is_gap(c) {
      is_after_gap = not key.is_empty()
      continue
    }

    if is_after_gap { push_symbol(edit key, gap) }
    is_after_gap = false
    push_symbol(edit key, @rank(c))
  }

  key
}

fn Alphabet.rank(self, c: Char) -> Int { @ranks.get(c) else (@ranked.size + Int(c)) }

fn push_symbol(edit key: Key, rank: Int) {
  if rank < wide_lead { return key.push(u8(rank)) }
  key.push(wide_lead)
  for shift in [14, 7, 0] { key.push(u8(0x80 + (rank >> shift) % 0x80)) }
}

// Returns the shortest beginning of `right` that still comes after `left`, so that a range can
// start there. It ends with a whole symbol, which isn't a gap.
pub fn cut_between(left: [u8], right: [u8]) -> [u8] {
  require left < right
  claim left < result and result <= right

  var end: Size = 0
  while end < left.size and left[end] == right[end] { end += 1 }
  end += 1
  while end < right.size and (right[end - 1] == gap or right[end] > wide_lead) { end += 1 }
  right[..end]
}

// Returns a key's symbols as characters, with a space for each gap.
pub fn Alphabet.spell(self, key: [u8]) -> List<Char> {
  var ranks = List<Int>()
  for byte in key {
    if byte <= wide_lead {
      ranks.push(if byte == wide_lead { 0 } else { Int(byte) })
    } else {
      edit rank = ranks[ranks.size - 1]
      rank = rank * 0x80 + (byte - 0x80)
    }
  }

  ranks.map(
    rank => @ranked.get(rank)
      else Char.of(u32(rank - @ranked.size))
      else panic("the key was made by this alphabet")
  )
}

// Returns the symbol that comes just before `c`, which mustn't be the gap.
pub fn Alphabet.before(self, c: Char) -> Char {
  if @ranks.get(c) is some(rank) { return @ranked[rank - 1] }
  for code in reverse 0..Int(c) {
    other = Char.of(u32(code)) else continue
    if unicode.fold_char(other) == other and not is_gap(other) and not @ranks.has(other) {
      return other
    }
  }

  @last_letter()
}

pub fn Alphabet.first_letter(self) -> Char { @ranked[@ranked.size - @letters.char_count()] }

pub fn Alphabet.last_letter(self) -> Char { @ranked[@ranked.size - 1] }

pub fn Alphabet.has(self, c: Char) -> Bool { @ranks.has(c) }
