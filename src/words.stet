// Splits names into words, so that "12_OakSt" and "12 oak st." read the same.
import unicode

// How a word is attached to the one before it.
pub type Joint =
  | touching  // as the A in 12A
  | hyphen    // by one hyphen or point, as the 14 in 12-14
  | linked    // by another dash, a slash or an ampersand, as the 14 in 12 & 14
  | apart

// A run of digits, or a run of letters in lower case and without accents.
pub data Word {
  text: Text,
  is_number: Bool,
  joint: Joint,
  is_copy_number: Bool,  // as the 1 in "plan (1).pdf"
}

type CharKind = digit | upper | lower | accent | separator

fn kind_of(char: Char) -> CharKind {
  match char {
    '0'..='9' => :digit
    'a'..='z' => :lower
    'A'..='Z' => :upper
    '\u{300}'..='\u{36f}' => :accent
    else => if unicode.is_upper(char) {
      :upper
    } else if unicode.is_letter(char) {
      :lower
    } else {
      :separator
    }
  }
}

table continues_word(previous: CharKind, next: CharKind) -> Bool {
  :digit           | :digit => true
  :upper           | :upper => true
  :upper or :lower | :lower => true
  _                | _      => false
}

table joint_after(joint: Joint, separator: Char) -> Joint {
  :touching | '-' or '.' => :hyphen
  _         | '-' or '\u{2013}' or '/' or '\u{2044}' or '&' => :linked
  :linked   | _          => :linked
  _         | _          => :apart
}

fn is_extension(text: Str) -> Bool {
  text.starts_with(".")
    and text.bytes.all(byte => byte == '.' or byte.is_letter() or byte.is_digit())
}

// Where the digits start, if the name ends with some in parentheses, before any extension.
fn copy_number_offset(name: Str) -> Int? {
  (before, some(rest)) = name.trim_end().cut_last('(') else return none
  (digits, some(after)) = rest.cut(')') else return none
  is_last = after.is_empty() or is_extension(after)
  if is_last and digits.bytes.all(byte => byte.is_digit()) { before.size + 1 } else { none }
}

pub fn split(name: Str) -> List<Word> {
  decomposed: Text = if name.is_ascii() { name } else { unicode.nfkd(name) }
  var words = List<Word>(), previous = CharKind.separator, joint = Joint.apart
  copy_number = copy_number_offset(decomposed)
  for (offset, char) in unicode.char_indices(decomposed) {
    kind = kind_of(char)
    if kind is :accent { continue }
    if kind is :separator {
      joint = joint_after(joint, char)
    } else {
      if not continues_word(previous, kind) {
        words.push(Word {
          text: "",
          is_number: kind is :digit,
          joint,
          is_copy_number: copy_number == offset,
        })
      }

      words[words.size - 1].text.push_char(unicode.fold_char(char))
      joint = :touching
    }

    previous = kind
  }

  words
}

pub const first_year = 1900
pub const last_year = 2099

pub fn is_year(word: Word) -> Bool {
  word.text.size == 4 and word.text.to_int() is some(number) and first_year <= number <= last_year
}

pub spec fn spelling(word: Word) -> [u8] {
  text = word.text.bytes
  if word.is_number { ['<'] + text[text.skip(0, "0")..] + ['>'] } else { text }
}

// Adds a word to a key, which is what two spellings of the same thing have in common. Letters run
// together, so O'Brien matches OBRIEN. Numbers lose their leading zeros and stay apart, so 21-042
// matches 21-42 and not 214-2.
pub fn extend_key(edit key: Text, word: Word) {
  claim key.bytes == (old key).bytes + spelling(word)

  if not word.is_number { return key.add(word.text) }
  key.push('<')
  key.add(word.text[word.text.skip(0, "0")..])
  key.push('>')
}

pub fn key_of(words: [Word]) -> Text {
  var key = ""
  for word in words { extend_key(edit key, word) }
  key
}
