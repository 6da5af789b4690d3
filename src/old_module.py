"""Answers the port in old_module.stet by calling the old module."""
import report_table


def share_widths(rows, page_width):
    return report_table.share_widths(rows, page_width)


def count_plain_lines(texts, widths):
    return [len(report_table.wrap(text, width)) for text, width in zip(texts, widths, strict=True)]


class Wrappers:
    def __init__(self, wrappers):
        self._wrappers = wrappers

    @staticmethod
    def open(cells):
        return Wrappers([
            report_table.Wrapper(cell.pieces, dict(zip(cell.pieces, cell.widths)).__getitem__)
            for cell in cells
        ])

    def count_lines(self, cell, width):
        return len(self._wrappers[cell].lines(width))

    def lines(self, widths):
        return [wrapper.lines(width) for wrapper, width in zip(self._wrappers, widths, strict=True)]
