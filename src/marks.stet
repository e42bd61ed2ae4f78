// Drops the invisible direction marks that pasted names often have.
//
// That's done to a file's text before it's decoded, so that the decoder sees two names that differ
// only by marks as one name given twice, and its messages still give the right line.
import json

// Every string in the two files is a name, except the fields of a record and the values of these.
const fields_without_names: List<Text> = ["at", "do", "type"]

// An object in one of these isn't a record. Its keys are names, and so is everything inside it.
const fields_keyed_by_name: List<Text> = ["parts", "chairs", "choices"]

// Whatever is wrong with the file is left for the decoder to refuse.
pub fn without_marks(source: [u8]) -> List<u8> {
  if source.utf8() is none { return source }

  var kept = List<u8>(), at = 0
  var field = "", depth_in_names = 0
  while at < source.size {
    token = source[at..token_end(source, at)]
    at += token.size
    if token == "\{" and (depth_in_names > 0 or fields_keyed_by_name.has(field)) {
      depth_in_names += 1
    } else if token == "}" {
      if depth_in_names > 0 { depth_in_names -= 1 }
      field = ""
    } else if token[0] == '"' {
      if depth_in_names == 0 and source[at..].trim_start().starts_with(":") {
        field = json.unquote(token.utf8_lossy()) else ""
      } else if not fields_without_names.has(field) {
        add_unmarked(edit kept, token)
        continue
      }
    }

    kept.extend(token)
  }

  kept
}

// A token is a whole string with its quotes, or else one byte.
fn token_end(source: [u8], start: Int) -> Int {
  if source[start] != '"' { return start + 1 }

  var at = start + 1
  while at < source.size {
    if source[at] == '"' { return at + 1 }
    at += if source[at] == '\\' { 2 } else { 1 }
  }

  source.size
}

fn add_unmarked(edit kept: List<u8>, string: [u8]) {
  var at = 0
  while at < string.size {
    (code, written) = first_character(string[at..])
    if not (code is some(known) and is_mark(known)) { kept.extend(written) }
    at += written.size
  }
}

// The code of the first character, where it could be a mark, and the bytes that spell it.
fn first_character(text: [u8]) -> (Int?, [u8]) {
  if text.starts_with(`\u`) {
    escape = text.first_items(`\u0000`.size)
    return (escape[2..].parse_digits(16), escape)
  }

  if text.starts_with(`\`) { return (none, text.first_items(2)) }
  (char, size) = text.decode_char(0) else return (none, text[..1])
  (Int(char), text[..size])
}

fn is_mark(code: Int) -> Bool {
  code is 0x061C | 0x200E | 0x200F | 0x202A..=0x202E | 0x2066..=0x2069
}
