// Joins two subtitles' texts, keeping each word's style.
import ./file_format { Format }
import ./markup { seen }
import ./open_styles { closed, lasting_styles }
import ./override_codes { lines_seen }

// The second text goes on a new line, in the first's position, after ending any style such as <i>
// or {\i1} that the first left on.
pub fn join(first: Str, second: Str, format: Format) -> Text {
  claim is_joined(first, second, result, format)

  ended = override_codes.switched_off(first, format)
  below = override_codes.without_positions(second, format)
  if first.is_empty() { return below }
  if below.is_empty() { return ended }
  above = closed(ended, lasting_styles(markup.pieces(first, format), format), format)
  proof markup.lines_are_seen_alone(above, below, format)
  proof override_codes.lines_add_up(above, below, format)
  "{above}\n{below}"
}

// A viewer sees all of both texts, and a line break keeps their words apart. Only a blank line may
// be lost, along with a position.
pub spec fn is_joined(first: [u8], second: [u8], joined: [u8], format: Format) -> Bool {
  if second.contains("\\an") {
    return lines_seen(joined, format) == lines_seen(first, format) + lines_seen(second, format)
  }

  between: [u8] = if first.is_empty() or second.is_empty() { [] } else { ['\n'] }
  seen(joined, format) == seen(first, format) + between + seen(second, format)
}
