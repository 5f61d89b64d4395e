// Finds the words at which a subtitle's text may be split.
import unicode
import ./file_format { Format }
import ./markup

// Returns the byte offset of each word but the first. None is inside a tag, between a letter and
// its accents, or between a word and the end of its ruby, which is a reading printed above it.
pub fn word_starts(text: Str, format: Format) -> List<Size> {
  claim every offset in result { markup.is_clean_cut(text, offset, format) }

  var visible = "", offset: Size = 0, offsets = Map<Int, Size>()
  var is_in_ruby = false, awaits_reading = false
  pieces = markup.pieces(text, format)
  for at, piece in pieces {
    invariant offset == markup.sources_of(pieces[..at]).size
    invariant every _, cut in offsets { markup.is_clean_cut(text, cut, format) }

    proof markup.cut_is_clean(pieces, [], at, format)
    match piece.kind {
      :opening("ruby") => is_in_ruby = true
      :closing("ruby") => (is_in_ruby, awaits_reading) = (false, false)
      :closing("rt") => awaits_reading = false
      :character(_) | :reference(_) | :spacing(_) => {
        if not awaits_reading { offsets[visible.size] = offset }
        awaits_reading = is_in_ruby
      }
      else => {}
    }

    piece.add_visible_text(edit visible)
    offset += piece.source.size
  }

  visible_word_starts(visible).filter_map(start => offsets.get(start))
}

// Returns the position among `word_starts` of the best one to split at. That starts a line if any
// does, and is otherwise the nearest to the middle.
pub fn best_word(text: Str, format: Format) -> Size? {
  var places = List<Place>(), letters = 0, word_start: Size = 0
  for offset in word_starts(text, format) {
    word = text[word_start..offset]
    letters += markup.visible_length(word, format)
    starts_line = markup.visible_text(word, format).trim_end_chars(" ").ends_with("\n")
    places.push(Place { letters_before: letters, starts_line })
    word_start = offset
  }

  letters += markup.visible_length(text[word_start..], format)
  places
    .find_min_by(place => (not place.starts_line, (2 * place.letters_before - letters).abs()))
    .map(position => Size(position))
}

data Place { letters_before: Int, starts_line: Bool }

fn visible_word_starts(text: Str) -> List<Int> {
  var starts = List<Int>(), offset = 0, last_ink: Char? = none, gap: Gap = :nothing
  var speech: Speech = :line_start
  for grapheme in unicode.graphemes(text) {
    char = grapheme.chars.first() else panic("a grapheme is never empty")
    if char == '\n' {
      gap = :line_break
    } else if is_breaking_space(char) {
      if gap is not :line_break { gap = :space }
    } else {
      // A word may begin with an invisible mark, which has to stay with it.
      has_ink = markup.has_ink(grapheme)
      leads_word =
        has_ink or (gap is :space | :line_break and markup.has_ink(text[offset..].cut('\n').0))
      is_held = speech is :awaiting_word
        or (gap is :space and holds_together(text[..offset], text[offset..]))
      could_start = leads_word and not is_held
      if could_start and last_ink is some(previous) and starts_word(previous, gap, char) {
        starts.push(offset)
      }

      if has_ink { last_ink = char }
      gap = if has_ink or gap is :nothing { :nothing } else { :leading_mark }
    }

    speech = speech_after(speech, sign_of(char, grapheme))
    offset += grapheme.size
  }

  starts
}

// What's between two characters.
type Gap = nothing | space | line_break | leading_mark

// How far a line has got, for keeping a speaker's dash with its word. That's a dash which begins a
// line, or a later one between spaces on such a line.
type Speech = line_start | no_speaker | awaiting_word | in_word | after_space | after_spaced_dash

table speech_after(speech: Speech, next: Sign) -> Speech {
  _                          | :line_break     => :line_start
  _                          | :invisible      => speech
  :line_start                | :space          => :line_start
  :line_start                | :dash           => :awaiting_word
  :line_start or :no_speaker | _               => :no_speaker
  :awaiting_word             | :space or :dash => :awaiting_word
  :after_spaced_dash         | :space          => :awaiting_word
  :after_space               | :dash           => :after_spaced_dash
  _                          | :space          => :after_space
  _                          | _               => :in_word
}

type Sign = line_break | space | dash | invisible | other

// `char` is the grapheme's first.
fn sign_of(char: Char, grapheme: Str) -> Sign {
  if char == '\n' { return :line_break }
  if char.is_space() or is_breaking_space(char) { return :space }
  if is_dash(char) { return :dash }
  if markup.has_ink(grapheme) { :other } else { :invisible }
}

fn is_dash(char: Char) -> Bool { char is '-' | '–' | '—' }

fn is_breaking_space(char: Char) -> Bool {
  char == '\u{200b}' or (char.is_space() and char is not ('\u{a0}' | '\u{2007}' | '\u{202f}'))
}

// French sets punctuation off from its word by a space. German's »quotes« face the other way and
// touch their words, as does Turkish's %50.
fn holds_together(before: Str, after: Str) -> Bool {
  (words, _) = unicode.split_suffix_where(before, char => not markup.has_ink("{char}"))
  if words.strip_suffix("«") is some(lead) and not could_end_quote(lead) { return true }

  (next, _) = unicode.split_prefix_where(after, char => not char.is_space())
  match next.chars.first() {
    '!' | '?' | ':' | ';' => true
    '»' | '%' => not next.chars.any(char => unicode.is_letter(char) or unicode.is_digit(char))
    else => false
  }
}

fn could_end_quote(text: Str) -> Bool {
  var rest = text
  last = rest.next_back() else return false
  not last.is_space()
    and not is_dash(last)
    and last is not ('\'' | '’')
    and unicode.category(last) is not (:open_punctuation | :format)
}

// Punctuation stays with its word.
fn starts_word(previous: Char, gap: Gap, next: Char) -> Bool {
  match gap {
    :line_break | :space => true
    :leading_mark => false  // The word began at the mark.
    :nothing => (needs_no_space_after(previous) or is_unspaced(next))
      and unicode.category(previous) is not (:open_punctuation | :initial_punctuation)
      and unicode.category(next) is :other_letter | :uppercase_letter | :lowercase_letter
        | :decimal_number | :open_punctuation | :initial_punctuation
      and not "ぁぃぅぇぉっゃゅょァィゥェォッャュョ".contains("{next}")  // These end a syllable.
  }
}

// Nothing marks where a word ends in these scripts, so the translator may choose any letter.
fn is_unspaced(char: Char) -> Bool {
  unicode.script(char) is :han | :hiragana | :katakana | :yi | :thai | :lao | :khmer | :myanmar
}

// The last three are Tibetan's marks for the end of a syllable and a phrase, and Ethiopic's for the
// end of a word.
fn needs_no_space_after(char: Char) -> Bool {
  is_unspaced(char) or char is '、' | '。' | '，' | '！' | '？' | '」' | '་' | '།' | '፡'
}
