// Puts a client's lines together from its input, however that's split.
import ./command { Refused }

const max_line_size = 256

// This has room for a CR, and for one more byte to show that the line is too long.
const max_kept = max_line_size + 2

// The start of the line that a client is typing.
pub type Unfinished { kept: List<u8> = [] } where kept.size <= max_kept

pub fn Unfinished.new() -> Unfinished { Unfinished {} }

// Adds a piece of the line, and returns the whole line if this piece has its end.
pub fn Unfinished.add(edit self, piece: [u8]) -> Text? {
  require piece.find_or_end('\n') >= piece.size - 1

  (typed, after_end) = piece.cut('\n')
  @kept.extend(typed.first_items(max_kept - @kept.size))
  if after_end is none { return none }

  whole = replace(edit @kept, [])
  line = whole.strip_suffix("\r") else whole
  if line.size > max_line_size { fail Refused { reason: "That line is too long." } }
  line.utf8_lossy()
}
