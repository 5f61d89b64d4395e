// Texts with override codes for generated tests, and a model of how a player reads them.

// What a player does at each code. Several only begin like a style or a position.
pub table Override | text: Str        | starts: Str | ends: Str {
  italic           | `i1`             | "i"         | ""
  upright          | `i0`             | ""          | "i"
  bold             | `b1`             | "b"         | ""
  heavy            | `b700`           | "b"         | ""
  light            | `b0`             | ""          | "b"
  underlined       | `u1 `            | "u"         | ""
  no_underline     | `u0`             | ""          | "u"
  struck           | `s1`             | "s"         | ""
  unstruck         | `s0`             | ""          | "s"
  usual_slant      | `i`              | ""          | "i"
  reset            | `r`              | ""          | "ibus"
  named_reset      | `rDefault`       | ""          | "ibus"
  top              | `an8`            | ""          | ""
  corner           | `an1`            | ""          | ""
  border           | `bord1`          | ""          | ""
  shadow           | `shad0`          | ""          | ""
  clip             | `iclip(0,0,1,1)` | ""          | ""
  faint            | `alpha&H80&`     | ""          | ""
}

pub type Styled = word | space | line_break | braces(Override, List<Override>)

// As in a file, no line is blank.
pub fn styled_text(items: [Styled]) -> Text {
  var text = ""
  for item in items.first_items(8) {
    text.add(match item {
      :word => "x"
      :space => " "
      :line_break => "\n"
      :braces(code, more) => {
        codes = [code] + more.first_items(3)
        "\{{codes.map(each => "\\{each.text}").join("")}}"
      }
    })
  }

  text.lines().filter(line => not line.is_blank()).join("\n")
}

// The styles that each word is shown in, the positions that are asked for, and all the other codes.
pub data Played {
  styles: List<Set<u8>> = [],
  positions: List<Override> = [],
  others: List<Override> = [],
}

pub fn play(text: Str) -> Played {
  var played = Played {}, styles = Set<u8>()
  for run in text.split('}') {
    (words, codes) = run.cut('{')
    for _ in 0..words.count("x") { played.styles.push(styles) }
    for source in (codes else continue).trim_prefix("\\").split('\\') {
      code = Override.all.first_where(known => known.text == source) else panic("a broken code")
      styles.retain(style => not code.ends.has(style))
      styles.extend(code.starts.bytes)
      if code is :top | :corner { played.positions.push(code) } else { played.others.push(code) }
    }
  }

  played
}
