// Finds how far some bytes could be a JSON object. They may be cut anywhere, even inside a
// character, and anything may follow them, which std's json can't allow for.

pub const spaces = ascii_set(" \t\r\n")
const digits = ascii_set("0123456789")
const escapes = ascii_set(`"\/bfnrt`)

pub data Prefix {
  end: Int,  // Where the object ends, or the first byte that it can't go on with.
  is_whole: Bool = false,
  objects: List<Int> = [],   // Where it and each object inside it start.
  last_object: Int? = none,  // Which of those it ends with, if that one is whole.
}

// What may come next. An object or an array may also close in place of its first name or item.
type Next = value | first_item | name | first_name | colon | comma

// Reads the object at `start`. Its members with `scalar_names` can't be objects or arrays.
pub fn read_object(bytes: [u8], start: Int, scalar_names: [Text]) -> Prefix {
  require bytes.get(start) == '{'

  var prefix = Prefix { end: start }, open = List<Int>(), next = Next.value, name = bytes[..0]
  while not prefix.is_whole {
    at = bytes.skip(prefix.end, spaces)
    byte = bytes.get(at) else break
    var token = Token { end: at + 1, is_whole: true }, closed: Int? = none
    match (next, byte) {
      (:value | :first_item, '{' | '[') => {
        if open.size == 1 and scalar_names.any(scalar => name == "\"{scalar}\"") { break }
        if byte == '{' { prefix.objects.push(at) }
        open.push(at)
        next = if byte == '{' { :first_name } else { :first_item }
      }
      (:first_name | :comma, '}') | (:first_item | :comma, ']') => {
        opening = open.remove(open.size - 1)
        if (bytes[opening] == '{') != (byte == '}') { break }
        if byte == '}' { closed = opening }
        next = :comma
      }
      (:value | :first_item, _) => {
        token = read_scalar(bytes, at) else break
        next = :comma
      }
      (:name | :first_name, '"') => {
        token = read_string(bytes, at)
        name = bytes[at..token.end]
        next = :colon
      }
      (:colon, ':') => next = :value
      (:comma, ',') => next = if bytes[open[open.size - 1]] == '{' { :name } else { :value }
      else => break
    }

    prefix.end = token.end
    prefix.is_whole = open.is_empty()
    prefix.last_object = closed
    if not token.is_whole { break }
  }

  prefix
}

data Token { end: Int, is_whole: Bool }

fn cut_at(end: Int) -> Token { Token { end, is_whole: false } }

fn read_scalar(bytes: [u8], start: Int) -> Token? {
  match bytes[start] {
    '"' => read_string(bytes, start)
    '-' | '0'..='9' => read_number(bytes, start)
    't' => read_word(bytes, start, "true")
    'f' => read_word(bytes, start, "false")
    'n' => read_word(bytes, start, "null")
    else => none
  }
}

fn read_word(bytes: [u8], start: Int, word: [u8]) -> Token {
  size = word.common_prefix(bytes[start..]).size
  Token { end: start + size, is_whole: size == word.size }
}

fn read_number(bytes: [u8], start: Int) -> Token {
  first = if bytes[start] == '-' { start + 1 } else { start }
  var token = read_digits(bytes, first)
  if bytes.get(first) == '0' { token.end = first + 1 }
  if token.is_whole and bytes.get(token.end) == '.' { token = read_digits(bytes, token.end + 1) }
  if token.is_whole and bytes.get(token.end) is some('e' | 'E') {
    sign_size = if bytes.get(token.end + 1) is some('+' | '-') { 1 } else { 0 }
    token = read_digits(bytes, token.end + 1 + sign_size)
  }

  token
}

fn read_digits(bytes: [u8], start: Int) -> Token {
  end = bytes.skip(start, digits)
  Token { end, is_whole: end > start }
}

fn read_string(bytes: [u8], start: Int) -> Token {
  var at = start + 1
  while bytes.get(at) is some(byte) and byte >= ' ' {
    if byte == '"' { return Token { end: at + 1, is_whole: true } }
    char = if byte == '\\' { read_escape(bytes, at) } else { read_char(bytes, at) }
    if not char.is_whole { return char }
    at = char.end
  }

  cut_at(at)
}

fn read_escape(bytes: [u8], start: Int) -> Token {
  match bytes.get(start + 1) {
    some('u') => {
      code = bytes[start + 2..].first_items(4)
      size = code.find_where(byte => byte.to_digit(16) is none) else code.size
      Token { end: start + 2 + size, is_whole: size == 4 }
    }
    some(letter) if escapes.has(letter) => Token { end: start + 2, is_whole: true }
    else => cut_at(start + 1)
  }
}

fn read_char(bytes: [u8], start: Int) -> Token {
  if bytes.decode_char(start) is some((_, size)) {
    return Token { end: start + size, is_whole: true }
  }

  var end = start
  while end < bytes.size and bytes[start..end + 1].trim_partial_char().is_empty() { end += 1 }
  cut_at(end)
}
