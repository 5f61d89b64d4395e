// Turns a file's bytes into lines of text and back, so that it's saved the way that it came.

pub table Charset | mark: List<u8> {
  utf8_with_mark  | [0xef, 0xbb, 0xbf]
  utf16_little    | [0xff, 0xfe]
  utf16_big       | [0xfe, 0xff]
  utf8            | []  // This has to be last, since every file starts with its mark.
}

pub data Encoding { charset: Charset, line_ending: Text }

// Returns the text with \n between its lines, or none if it isn't valid Unicode. An older code page
// isn't guessed at, because a wrong guess would garble words.
pub fn decode(bytes: [u8]) -> (Text, Encoding)? {
  charset = Charset.all.first_where(charset => bytes.starts_with(charset.mark)) else Charset.utf8
  body = bytes[charset.mark.size..]
  text = match charset {
    :utf8 | :utf8_with_mark => copy try body.utf8()
    :utf16_little | :utf16_big => Text.from_utf16(code_units(body, charset))
  }

  // Decoding UTF-16 replaces what's damaged, and saving that would change the file's words.
  if to_bytes(text, charset) != bytes { return none }

  // A file that was converted to Windows' line endings twice has two CRs.
  unix_text = text.replace("\r\r\n", "\n").replace("\r\n", "\n").replace("\r", "\n")
  line_ending = ["\r\n", "\n", "\r"].first_where(ending => text.contains(ending)) else "\n"
  (unix_text, Encoding { charset, line_ending })
}

pub fn Encoding.encode(self, text: Str) -> List<u8> {
  to_bytes(text.replace("\n", @line_ending), @charset)
}

fn code_units(bytes: [u8], charset: Charset) -> List<u16> {
  bytes.chunks(2)
    .filter_map(pair => if charset is :utf16_big { pair.be16(0) } else { pair.le16(0) })
}

fn to_bytes(text: Str, charset: Charset) -> List<u8> {
  var bytes = copy charset.mark
  match charset {
    :utf8 | :utf8_with_mark => bytes.extend(text)
    :utf16_little => for unit in text.to_utf16() { bytes.put_le16(unit) }
    :utf16_big => for unit in text.to_utf16() { bytes.put_be16(unit) }
  }

  bytes
}
