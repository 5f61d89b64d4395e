// The line that gives a cue's times, such as `00:00:01,000 --> 00:00:02,500`.
import unicode
import ./cue { Cue, Source }
import ./markup
import ./timecode { Time }

pub data TimingLine { start: Time, end: Time, source: Source }

const separators = ascii_set(":,.")
const time_characters = ascii_set("0123456789:,.")

// True if the line is meant to give times, even if it's damaged. A damaged one has to be reported,
// or its cue would pass for the text of the one before. Dialogue such as "10:30 --> 11:00" isn't
// one.
pub fn is_timing(line: Str) -> Bool {
  parts = line.split_text("->")
  for i in 1..parts.size {
    left = parts[i - 1].trim_end_chars("-").trim_end()
    has_start = is_time_shaped(left[left.trim_end_chars(time_characters).size..])
    has_end = is_time_shaped(leading_time(parts[i].trim_start()))
    is_full_arrow = parts[i - 1].ends_with("-")
    if (has_start and has_end) or (is_full_arrow and (has_start or has_end)) { return true }
  }

  false
}

// True if the line starts with the digits of a time, whatever has become of the marks between them.
// So does some dialogue, such as "1:23.456 - 1:24.001".
pub fn has_digits_of_times(line: Str) -> Bool {
  (lead, _) = unicode.split_prefix_where(line, char => not unicode.is_digit(char))
  if lead.chars.any(char => unicode.is_letter(char)) { return false }
  numbers = unicode.split_where(line, char => not unicode.is_digit(char))
  match numbers.map(digits => digits.char_count()).filter(count => count > 0) {
    [1 | 2, 2, 2, 3, ..] | [1 | 2, 2, 3, 1 | 2, 2, ..] => true
    else => false
  }
}

pub fn is_time_shaped(text: Str) -> Bool {
  inner = text.trim_chars(separators)
  inner.has(':') and inner.bytes.count(byte => separators.has(byte)) >= 2
}

fn leading_time(text: Str) -> Str { text[..text.skip(0, time_characters)] }

pub fn parse(line: Str) -> TimingLine? {
  claim if result is some(found) {
    timecode.parse(found.source.start) == found.start
      and timecode.parse(found.source.end) == found.end
  }

  (left, right) = line.cut_text("-->")
  rest = (try right).trim_start()
  end = leading_time(rest)
  settings = rest[end.size..]
  if not are_settings(settings) { return none }
  source = Source { start: left.trim(), end, settings }
  TimingLine { start: try timecode.parse(source.start), end: try timecode.parse(end), source }
}

// Only settings such as " align:start" or " X1:10" may follow the times. Dialogue there would be
// hidden, and then dropped by a merge.
fn are_settings(text: Str) -> Bool {
  if text.get(0) is some(byte) and not byte.is_space() { return false }

  // Some files have a space after the colon.
  var tight = copy text
  for name in ["vertical", "line", "position", "size", "align", "region"] {
    tight = tight.replace("{name}: ", "{name}:")
  }

  tight.words().all(word => is_setting(word) or not markup.has_ink(word))
}

fn is_setting(word: Str) -> Bool {
  (name, some(value)) = word.cut(':') else return false
  name.get(0) is some(first) and first.is_letter() and not value.is_empty()
}

// Reading this line gives the cue's times and its settings.
pub spec fn gives(line: [u8], cue: Cue) -> Bool {
  line.size <= 1 << 48
    and is_utf8(line)
    and parse(line) is some(found)
    and (found.start, found.end) == (cue.start, cue.end)
    and found.source.settings == cue.source.settings
}

pub fn format(cue: Cue, decimal_mark: Str) -> Text {
  // A time that hasn't changed is written as the file had it.
  claim if timecode.parse(cue.source.start) == cue.start and is_time_shaped(cue.source.start) {
    result.bytes.starts_with(cue.source.start.bytes + " --> ")
  }

  claim if timecode.parse(cue.source.end) == cue.end {
    result.bytes.ends_with(" --> " + cue.source.end.bytes + cue.source.settings.bytes)
  }

  var start = spell(cue.start, cue.source.start, decimal_mark)
  end = spell(cue.end, cue.source.end, decimal_mark)

  // A merge can bring together two times as short as those in "1 --> 4", which reads as dialogue.
  if not is_time_shaped(start) and not is_time_shaped(end) {
    start = timecode.format(cue.start, decimal_mark)
  }

  "{start} --> {end}{cue.source.settings}"
}

// Players disagree about odd spellings such as 0:0:1,5, so a time that hasn't changed keeps its
// own.
fn spell(time: Time, original: Str, decimal_mark: Str) -> Text {
  if timecode.parse(original) == time { original } else { timecode.format(time, decimal_mark) }
}

test "times are told from dialogue" {
  expect is_timing(
    each("00:00:01,000 --> 00:00:02,000", "00:01.000-->00:02.000", "0:0:1 --> 0:0:2")
  )
  expect not is_timing(each("", "Paris --> Rome", "10:30 --> 11:00.", "1,000.5 --> 2,000.5"))
}

test "a damaged line is noticed, and doesn't parse" {
  line = each(
    "00:00:01,000 -> 00:00:02,000",
    "00:00:01:000 --> 00:00:02:000",
    "-00:00:01,000 --> 00:00:02,000",
    "00:00:01,000 --> 00:00:02,0O0",
    "00:00:01,000 -->",
  )
  expect is_timing(line) and parse(line) is none
}

test "settings may follow the times" {
  settings =
    each("", " \u{200f}", "  X1:10 X2:20", "\tline:-1 position:50%,center", " align: start")
  expect parse("0:0:1 --> 0:0:2{settings}")?.source.settings == settings
}
