test "text comes back in each encoding" (words: Text) {
  text = "1\n{words.replace("\r", "")}\n😀 é 字\n"
  encoding = Encoding { charset: each(Charset.all), line_ending: each("\n", "\r\n", "\r") }
  expect decode(encoding.encode(text)) == (text, encoding)
}

test "UTF-16 is read in both byte orders" {
  expect decode([0xff, 0xfe, 0x16, 0x04])?.0 == "Ж"
  expect decode([0xfe, 0xff, 0x04, 0x16])?.0 == "Ж"
}

test "bytes that would be garbled are refused" {
  expect decode([0x63, 0xe9]) is none                    // Latin-1
  expect decode([0xff, 0xfe, 0x00, 0xd8]) is none        // half of a surrogate pair
  expect decode([0xff, 0xfe, 0x41, 0x00, 0x42]) is none  // half of a code unit
}

expect decode("a\r\nb\nc\r\r\nd\re")?.0 == "a\nb\nc\nd\ne"
