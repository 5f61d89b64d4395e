// Divides a subtitle's text at a word, and joins two texts, keeping each word's style.
import unicode
import ./markup { Piece }

// The two texts that a split would make.
pub data Halves { first: Text, second: Text }

// Returns the byte offset of each word but the first. None is inside a tag, or between a letter and
// its accents.
pub fn word_starts(text: Str) -> List<Size> {
  var visible = "", offset: Size = 0, offsets = Map<Int, Size>()
  for piece in markup.pieces(text) {
    offsets[visible.size] = offset  // A tag's entry is replaced by that of the character after it.
    piece.add_visible_text(edit visible)
    offset += piece.source.size
  }

  visible_word_starts(visible).filter_map(start => offsets.get(start))
}

fn visible_word_starts(text: Str) -> List<Int> {
  ink_end = unicode.split_suffix_where(text, char => not markup.has_ink("{char}")).0.size
  var starts = List<Int>(), offset = 0, last_ink: Char? = none, gap: Gap = :nothing
  for grapheme in unicode.graphemes(text) {
    char = grapheme.chars.first() else panic("a grapheme is never empty")
    if char == '\n' {
      gap = :line_break
    } else if is_breaking_space(char) {
      if gap is not :line_break { gap = :space }
    } else {
      // A word may begin with an invisible mark, which has to stay with it.
      has_ink = markup.has_ink(grapheme)
      if (has_ink or gap is not :nothing) and offset < ink_end and last_ink is some(previous) {
        if starts_word(previous, gap, char) { starts.push(offset) }
      }

      if has_ink { last_ink = char }
      gap = if has_ink or gap is :nothing { :nothing } else { :leading_mark }
    }

    offset += grapheme.size
  }

  starts
}

// What's between two characters.
type Gap = nothing | space | line_break | leading_mark

fn is_breaking_space(char: Char) -> Bool {
  char == '\u{200b}' or (char.is_space() and char is not ('\u{a0}' | '\u{2007}' | '\u{202f}'))
}

// Punctuation stays with its word, even across a space as in French.
fn starts_word(previous: Char, gap: Gap, next: Char) -> Bool {
  match gap {
    :line_break => true
    :leading_mark => false  // The word began at the mark.
    :space => previous != '«' and next is not ('!' | '?' | ':' | ';' | '»' | '%')
    :nothing => (needs_no_space_after(previous) or is_unspaced(next))
      and unicode.category(previous) is not (:open_punctuation | :initial_punctuation)
      and unicode.category(next) is :other_letter | :uppercase_letter | :lowercase_letter
        | :decimal_number | :open_punctuation | :initial_punctuation
      and not "ぁぃぅぇぉっゃゅょァィゥェォッャュョ".contains("{next}")  // These end a syllable.
  }
}

// Nothing marks where a word ends in these scripts, so the translator may choose any letter.
fn is_unspaced(char: Char) -> Bool {
  unicode.script(char) is :han | :hiragana | :katakana | :yi | :thai | :lao | :khmer | :myanmar
}

// The last three are Tibetan's marks for the end of a syllable and a phrase, and Ethiopic's for the
// end of a word.
fn needs_no_space_after(char: Char) -> Bool {
  is_unspaced(char) or char is '、' | '。' | '，' | '！' | '？' | '」' | '་' | '།' | '፡'
}

// Returns the position among `word_starts` of the best one to split at. That starts a line if any
// does, and is otherwise the nearest to the middle.
pub fn best_word(text: Str) -> Size? {
  word_starts(text)
    .find_min_by(
      offset => (
        not markup.visible_text(text[..offset]).trim_end_chars(" ").ends_with("\n"),
        (markup.visible_length(text[..offset]) - markup.visible_length(text[offset..])).abs(),
      )
    )
    .map(position => Size(position))
}

// `offset` is one of the text's `word_starts`. The space before that word is dropped.
pub fn divide(text: Str, offset: Size) -> Halves {
  before = markup.pieces(text[..offset])
  last_seen = before.find_last_where(piece => not piece.is_tag() and not is_space(piece))
    else panic("there's a word before each word start")

  // Of the tags between the two words, those that close something stay with the first.
  between = before[last_seen + 1..].filter(piece => piece.is_tag())
  closers = (between.find_last_where(piece => piece.kind is :closing(_)) else -1) + 1
  first = before[..last_seen + 1] + between[..closers]
  styles = lasting_styles(first)
  Halves {
    first: sources(first) + closing_tags(styles),
    second: direction_mark(before) + sources(styles) + sources(between[closers..]) + text[offset..],
  }
}

// The second text goes on a new line, after closing any tag such as <i> that the first left open.
pub fn join(first: Str, second: Str) -> Text {
  if first.is_empty() or second.is_empty() { return "{first}{second}" }
  "{first}{closing_tags(lasting_styles(markup.pieces(first)))}\n{second}"
}

fn is_space(piece: Piece) -> Bool { piece.kind is :character(char) and char.is_space() }

fn sources(pieces: [Piece]) -> Text { pieces.map(piece => piece.source).join("") }

// Returns the tags that still apply after these pieces.
fn lasting_styles(pieces: [Piece]) -> List<Piece> {
  var open = List<Piece>()
  for piece in pieces {
    match piece.kind {
      :opening(_) | :override => open.push(piece)
      :closing(name) => if open.find_last_where(tag => tag.kind == :opening(name)) is some(at) {
        _ = open.remove(at)
      }
      :character(_) | :reference(_) | :other_tag => {}
    }
  }

  open
}

fn closing_tags(styles: [Piece]) -> Text {
  var tags = ""
  for _, style in reverse styles {
    if style.kind is :opening(name) { tags.add("</{name}>") }
  }

  tags
}

// A right-to-left line often starts with an invisible mark, without which players put its
// punctuation at the wrong end. The rest of that line needs the mark too.
fn direction_mark(before: [Piece]) -> Text {
  line_start = (before.find_last_where(piece => piece.source == "\n") else -1) + 1
  opener = before[line_start..].first_where(piece => not piece.is_tag()) else return ""
  if opener.source is "\u{200f}" | "\u{202b}" | "\u{2067}" | "&rlm;" { opener.source } else { "" }
}
