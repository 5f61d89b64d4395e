// The tags that a text leaves open, which a split or a merge has to close.
import ./file_format { Format }
import ./markup { Piece, seen }

// Returns the tags that still apply after these pieces.
pub fn lasting_styles(pieces: [Piece], format: Format) -> List<Piece> {
  proved require every piece in pieces { markup.is_well_formed(piece, format) }
  claim markup.are_tags(result, format)

  var open = List<Piece>()
  for piece in pieces {
    match piece.kind {
      :opening(_) | :override => open.push(piece)
      :closing(name) => {
        if open.find_last_where(tag => tag.kind == :opening(name)) is some(at) {
          _ = open.remove(at)
        }

        // WebVTT lets the last </rt> be left out.
        if name == "ruby" { open.retain(tag => tag.kind is not :opening("rt")) }
      }
      :character(_) | :reference(_) | :spacing(_) | :time | :other_tag => {}
    }
  }

  open
}

// Returns the text with a closing tag for each of the styles that has one.
pub fn closed(text: Str, styles: [Piece], format: Format) -> Text {
  proved require markup.are_tags(styles, format)
  claim seen(result, format) == seen(text, format)

  var whole = copy text
  for _, style in reverse styles {
    if style.kind is :opening(name) {
      proof markup.closing_tag_is_not_seen(name, format)
      proof markup.sealed_text_is_seen_alone(whole, "</" + name.bytes + ">", format)
      whole.add("</{name}>")
    }
  }

  whole
}
