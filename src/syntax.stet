// The words, lists, quotations and dates that rule books and proposals are both made of. Line
// breaks and indentation mean nothing, and # begins a comment.
import scan { Scanner }
import time

// Numbers and dates are words too.
const word_bytes = ascii_set_where(c => c is 'a'..='z' | 'A'..='Z' | '0'..='9' | '_' | '-' | '.')

// Days since 0000-01-01, so that a date can be a variable's value.
pub type Day = Int where 0 <= it <= last_day

pub const last_day = 3_652_424
const day_of_epoch = 719_528

pub fn day_of(date: time.Date) -> Day { date.day_number() + day_of_epoch }

// A piece of the text, and where it starts, for an error that's only noticed later.
pub data Word { text: Text, at: Size }

pub fn scanner(text: Str) -> Scanner {
  content = text.trim_prefix("\u{feff}")
  check_comments(content)
  scan.new(content, scan.Comments { line: "#" })
}

// A comment runs to the next LF. Editors disagree about the other line ends, so there's no telling
// whether what follows one was meant as a rule or as more of the comment.
fn check_comments(text: Str) {
  var input = scan.new(text)
  while not input.is_at_end() {
    _ = input.eat_until('#')
    _ = input.eat_chars_while(c => not is_line_end(c))
    end = input.offset()
    if not input.eat_until('\n').chars.all(c => c.is_space()) {
      fail input.error_at(end, "a comment's line has to end with LF or CR LF")
    }
  }
}

fn is_line_end(c: Char) -> Bool { c is '\n'..='\r' | '\u{85}' | '\u{2028}' | '\u{2029}' }

pub fn next_offset(edit input: Scanner) -> Size {
  _ = input.skip_to_token()
  input.offset()
}

pub fn is_finished(edit input: Scanner) -> Bool { input.skip_to_token() is none }

pub fn eat(edit input: Scanner, keyword: Str) -> Bool { input.eat_keyword(keyword, word_bytes) }

// Consumes each word of a phrase, such as "as of".
pub fn need(edit input: Scanner, phrase: Str) {
  for keyword in phrase.words() {
    if not eat(edit input, keyword) { fail input.error("expected `{keyword}`") }
  }
}

pub fn word(edit input: Scanner, wanted: Str) -> Word {
  at = next_offset(edit input)
  text = input.eat_word(word_bytes)
  if text.is_empty() { fail input.error("expected {wanted}") }

  Word { text, at }
}

// One or more different words, with commas between them.
pub fn words(edit input: Scanner, wanted: Str) -> List<Word> {
  var found = List<Word>(), seen = Set<Text>()
  loop {
    next = word(edit input, wanted)
    if seen.has(next.text) {
      fail input.error_at(next.at, "`{next.text}` is listed twice")
    }

    seen.add(next.text)
    found.push(next)
    if not input.eat_token(",") { return found }
  }
}

// Reports print these as they are, so control characters are refused.
pub fn quoted(edit input: Scanner, wanted: Str) -> Word {
  at = next_offset(edit input)
  if not input.eat("\"") { fail input.error("expected {wanted}, in double quotes") }
  text = input.eat_chars_while(c => c != '"' and not c.is_unsafe_to_print()).trim()
  if not input.eat("\"") { fail input.error("expected a closing quote") }
  if text.is_empty() { fail input.error_at(at, "{wanted} can't be blank") }

  Word { text, at }
}

pub fn date(edit input: Scanner) -> time.Date {
  wanted = "a date, such as 1987-06-30"
  found = word(edit input, wanted)
  time.Date.parse(found.text) else fail input.error_at(found.at, "expected {wanted}")
}

// What has been read since `start`, on one line and without its comments.
pub fn wording_since(input: Scanner, start: Size) -> Text {
  lines = input.text_since(start).lines()
  lines.flat_map(line => line.cut('#').0.words().list()).join(" ")
}
