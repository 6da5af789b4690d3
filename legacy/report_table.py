"""The old report module: wraps cell text, and shares a page's width in proportion to the longest entries."""


class Wrapper:
    """Wraps one cell's text at any width.

    `text` is a string, or a list of pieces that mustn't be cut, in which " " ends a word and "\\n"
    ends a line. `measure` gives the printed width of a character or a piece.
    """

    def __init__(self, text, measure=len):
        self._paragraphs = [[]]
        pieces = []
        for piece in [*text, " "]:
            if piece not in (" ", "\n"):
                pieces.append((piece, measure(piece)))
                continue
            if pieces:
                word = "".join(part for part, _ in pieces)
                self._paragraphs[-1].append((word, sum(size for _, size in pieces), pieces))
                pieces = []
            if piece == "\n":
                self._paragraphs.append([])

    def lines(self, width):
        """Fills each line in turn. A word that's too long for any line starts a new one, and is cut."""
        lines = []
        for words in self._paragraphs:
            line, used = "", 0
            for word, size, pieces in words:
                if line and used + 1 + size <= width:
                    line, used = f"{line} {word}", used + 1 + size
                    continue
                if line:
                    lines.append(line)
                if size <= width:
                    line, used = word, size
                else:
                    line, used = _cut(pieces, width, lines)
            lines.append(line)
        return lines


def _cut(pieces, width, lines):
    """Adds a long word's full lines to `lines`, and returns the rest of it with its width."""
    line, used = "", 0
    for piece, size in pieces:
        if line and used + size > width:
            lines.append(line)
            line, used = "", 0
        line, used = line + piece, used + size
    return line, used


def wrap(text, width):
    """Returns the lines of `text` in a column of this width. Empty text takes one line."""
    return Wrapper(text).lines(width)


def share_widths(rows, page_width):
    """Returns a width for each column of `rows`, in proportion to its longest entry.

    Borders are drawn as in "| a | b |". Each column gets at least 1, and the longest makes up the
    difference, which on a crowded page can leave it with nothing.
    """
    longest = [
        max(1, *(len(line) for entry in column for line in entry.split("\n")))
        for column in zip(*rows)
    ]
    room = page_width - 3 * len(longest) - 1
    total = sum(longest)
    widths = [max(1, room * length // total) for length in longest]
    widths[longest.index(max(longest))] += room - sum(widths)
    return widths
