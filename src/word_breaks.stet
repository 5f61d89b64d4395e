// Finds the words at which a subtitle's text may be split. `may_split_before` has the rule.
part speakers_dash

import unicode
import ./file_format { Format }
import ./markup

// Returns the byte offset of each word but the first. None is inside a tag, between a letter and
// its accents, or between a word and the end of its ruby, which is a reading printed above it.
pub fn word_starts(text: Str, format: Format) -> List<Size> {
  claim every offset in result { markup.is_clean_cut(text, offset, format) }

  var visible = "", offset: Size = 0, offsets = Map<Int, Size>()
  var is_in_ruby = false, awaits_reading = false
  pieces = markup.pieces(text, format)
  for at, piece in pieces {
    invariant offset == markup.sources_of(pieces[..at]).size
    invariant every _, cut in offsets { markup.is_clean_cut(text, cut, format) }

    proof markup.cut_is_clean(pieces, [], at, format)
    match piece.kind {
      :opening("ruby") => is_in_ruby = true
      :closing("ruby") => (is_in_ruby, awaits_reading) = (false, false)
      :closing("rt") => awaits_reading = false
      :character(_) | :reference(_) | :spacing(_) => {
        if not awaits_reading { offsets[visible.size] = offset }
        awaits_reading = is_in_ruby
      }
      else => {}
    }

    piece.add_visible_text(edit visible)
    offset += piece.source.size
  }

  visible_word_starts(visible).filter_map(start => offsets.get(start))
}

// Returns the position among `word_starts` of the best one to split at. That starts a line if any
// does, and is otherwise the nearest to the middle.
pub fn best_word(text: Str, format: Format) -> Size? {
  var places = List<Place>(), letters = 0, word_start: Size = 0
  for offset in word_starts(text, format) {
    word = text[word_start..offset]
    letters += markup.visible_length(word, format)
    starts_line = markup.visible_text(word, format).trim_end_chars(" ").ends_with("\n")
    places.push(Place { letters_before: letters, starts_line })
    word_start = offset
  }

  letters += markup.visible_length(text[word_start..], format)
  places
    .find_min_by(place => (not place.starts_line, (2 * place.letters_before - letters).abs()))
    .map(position => Size(position))
}

data Place { letters_before: Int, starts_line: Bool }

fn visible_word_starts(text: Str) -> List<Int> {
  graphemes = graphemes_of(text)
  held = held_by_dashes(graphemes)
  first_letter =
    graphemes.find_where(grapheme => grapheme.has_ink and not grapheme.is_gap()) else return []

  var starts = List<Int>()
  for at in first_letter + 1..graphemes.size {
    next = graphemes[at]
    if may_split_before(next, graphemes[..at], held[at], text) { starts.push(next.offset) }
  }

  starts
}

// A split may go after a line break or a space, or between letters in a script that has no spaces.
// It never parts a word from a speaker's dash, its punctuation or an invisible mark in front of it.
fn may_split_before(next: Grapheme, earlier: [Grapheme], is_held_by_dash: Bool, text: Str) -> Bool {
  if next.is_gap() or is_held_by_dash { return false }

  match gap_at_end(earlier) {
    :line_break => leads_word(next, text)
    :space =>
      leads_word(next, text) and not holds_together(text[..next.offset], text[next.offset..])
    :nothing => next.has_ink
      and touching_letter(earlier) is some(previous)
      and splits_without_space(previous, next.char)
  }
}

// A character with its accents. `char` and `kind` are those of the character itself. Even a space
// has ink if it carries a visible mark.
data Grapheme { offset: Size, char: Char, kind: Kind, has_ink: Bool }

type Kind = line_break | space | no_break_space | dash | invisible | other

fn graphemes_of(text: Str) -> List<Grapheme> {
  var graphemes = List<Grapheme>(), offset: Size = 0
  for source in unicode.graphemes(text) {
    char = source.chars.first() else panic("a grapheme is never empty")
    has_ink = markup.has_ink(source)
    graphemes.push(Grapheme { offset, char, kind: kind_of(char, has_ink), has_ink })
    offset += source.size
  }

  graphemes
}

fn kind_of(char: Char, has_ink: Bool) -> Kind {
  if char == '\n' { return :line_break }
  if char is '\u{a0}' | '\u{2007}' | '\u{202f}' { return :no_break_space }
  if char.is_space() or char == '\u{200b}' { return :space }
  if is_dash(char) { return :dash }
  if has_ink { :other } else { :invisible }
}

fn is_dash(char: Char) -> Bool { char is '-' | '–' | '—' }

fn Grapheme.is_gap(self) -> Bool { @kind is :line_break | :space }

// What's between two words. A line break outranks any spaces beside it.
type Gap = nothing | space | line_break

fn gap_at_end(graphemes: [Grapheme]) -> Gap {
  if graphemes.last_where(grapheme => grapheme.kind is not :space)?.kind is :line_break {
    return :line_break
  }

  if graphemes.last()?.kind is :space { :space } else { :nothing }
}

// An invisible mark begins the next word on its line, if there is one.
fn leads_word(first: Grapheme, text: Str) -> Bool {
  first.has_ink or markup.has_ink(text[first.offset..].cut('\n').0)
}

// Returns the last character that has ink, unless there's a gap after it.
fn touching_letter(graphemes: [Grapheme]) -> Char? {
  last = try graphemes.last_where(grapheme => grapheme.has_ink or grapheme.is_gap())
  if last.is_gap() { none } else { last.char }
}

// French sets punctuation off from its word by a space. German's »quotes« face the other way and
// touch their words, as does Turkish's %50.
fn holds_together(before: Str, after: Str) -> Bool {
  (words, _) = unicode.split_suffix_where(before, char => not markup.has_ink("{char}"))
  if words.strip_suffix("«") is some(lead) and not could_end_quote(lead) { return true }

  (next, _) = unicode.split_prefix_where(after, char => not char.is_space())
  match next.chars.first() {
    '!' | '?' | ':' | ';' => true
    '»' | '%' => not next.chars.any(char => unicode.is_letter(char) or unicode.is_digit(char))
    else => false
  }
}

fn could_end_quote(text: Str) -> Bool {
  var rest = text
  last = rest.next_back() else return false
  not last.is_space()
    and not is_dash(last)
    and last is not ('\'' | '’')
    and unicode.category(last) is not (:open_punctuation | :format)
}

// Punctuation stays with its word.
fn splits_without_space(previous: Char, next: Char) -> Bool {
  (needs_no_space_after(previous) or is_unspaced(next))
    and unicode.category(previous) is not (:open_punctuation | :initial_punctuation)
    and unicode.category(next) is :other_letter | :uppercase_letter | :lowercase_letter
      | :decimal_number | :open_punctuation | :initial_punctuation
    and not "ぁぃぅぇぉっゃゅょァィゥェォッャュョ".contains("{next}")  // These end a syllable.
}

// Nothing marks where a word ends in these scripts, so the translator may choose any letter.
fn is_unspaced(char: Char) -> Bool {
  unicode.script(char) is :han | :hiragana | :katakana | :yi | :thai | :lao | :khmer | :myanmar
}

// The last three are Tibetan's marks for the end of a syllable and a phrase, and Ethiopic's for the
// end of a word.
fn needs_no_space_after(char: Char) -> Bool {
  is_unspaced(char) or char is '、' | '。' | '，' | '！' | '？' | '」' | '་' | '།' | '፡'
}
