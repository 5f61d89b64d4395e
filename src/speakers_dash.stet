// A speaker's dash stays with its word. That's a dash which begins a line, or a later one between
// spaces on such a line.
part of word_breaks

// Returns, for each grapheme, whether a speaker's dash before it is still waiting for its word.
fn held_by_dashes(graphemes: [Grapheme]) -> List<Bool> {
  var held = List<Bool>(), speech: Speech = :line_start
  for grapheme in graphemes {
    held.push(speech is :awaiting_word)
    speech = speech_after(speech, grapheme.kind)
  }

  held
}

// How far a line has got.
type Speech = line_start | no_speaker | awaiting_word | in_word | after_space | after_spaced_dash

table speech_after(speech: Speech, next: Kind) -> Speech {
  _                          | :line_break                        => :line_start
  _                          | :invisible                         => speech
  :line_start                | :space or :no_break_space          => :line_start
  :line_start                | :dash                              => :awaiting_word
  :line_start or :no_speaker | _                                  => :no_speaker
  :awaiting_word             | :space or :no_break_space or :dash => :awaiting_word
  :after_spaced_dash         | :space or :no_break_space          => :awaiting_word
  :after_space               | :dash                              => :after_spaced_dash
  _                          | :space or :no_break_space          => :after_space
  _                          | _                                  => :in_word
}
