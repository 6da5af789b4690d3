// How well a cell's words fare at each width. A *score* is the greatest width, up to 20, such that
// no word of that width or less is cut.
import ./content { Piece }

// Wider words, such as links or Chinese sentences, never lower a score.
pub const top_score = 20

// A cell's score at each width from 0. It has the top score at the widths past those.
pub type Scores { pub readonly by_width: List<Int> }

// The scores are only right for widths that fit the page, and are enough for each piece.
pub fn Scores.new(pieces: [Piece], page_width: Int) -> Scores {
  var by_width = List<Int>()
  for run in pieces.split_where(piece => piece.is_gap()) {
    words = run.chunks_by(piece => piece.is_wide_space())
    if not words.any(counts) { continue }

    enough = min(width_of(run), page_width)
    by_width.grow_to(enough, top_score)
    for width in 0..enough {
      by_width[width] = min(by_width[width], score_run(words, width))
    }
  }

  Scores { by_width }
}

pub fn Scores.at(self, width: Int) -> Int {
  if width < @by_width.size { @by_width[width] } else { top_score }
}

fn width_of(pieces: [Piece]) -> Int { pieces.sum(piece => piece.width) }

// Whether this is a word that can be cut, and would lower a score if it were.
fn counts(word: [Piece]) -> Bool {
  word.size > 1 and not word[0].is_wide_space() and width_of(word) <= top_score
}

// The wrapper starts a run that's too wide on a new line, and fills lines with its pieces. A run is
// usually one word. But the wrapper doesn't know wide spaces, so it can cut a word between them
// that would fit, and more width can then make a score worse.
fn score_run(words: [[Piece]], width: Int) -> Int {
  var score = top_score, used = 0
  for word in words {
    var is_cut = false
    for at, piece in word {
      if used + piece.width > width {
        used = 0
        if at > 0 { is_cut = true }
      }

      used += piece.width
    }

    if is_cut and counts(word) { score = min(score, width_of(word) - 1) }
  }

  score
}
