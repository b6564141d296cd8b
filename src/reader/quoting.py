"""Says where an expression is in its file, and quotes it for the report."""
import ast

from stet import NotPython

from .nodes import printable


class Quoter:
    def __init__(self, text):
        self.lines = text.encode().split(b"\n")  # The tree's columns count UTF-8 bytes.
        self.misplaced = {}  # For each node whose position may be wrong, the f-string that has it.

    def note_f_string(self, node):
        """Before 3.12, Python misplaces a string of several lines in a field, and all that it holds.

        So each f-string has to be noted before anything is quoted, and an outer one before an inner.
        """
        if node not in self.misplaced and any(map(has_string_of_lines, expressions_in(node))):
            self.misplaced.update((inner, node) for inner in ast.walk(node) if inner is not node)

    def place_of(self, node):
        """Returns the line and the column where a node starts, or its f-string if it's misplaced."""
        node = self.misplaced.get(node, node)
        return node.lineno, len(self.lines[node.lineno - 1][:node.col_offset].decode()) + 1

    def text_of(self, node):
        """Returns an expression on one printable line, in a form that's valid as any argument."""
        text = None if node in self.misplaced else self.source_of(node)
        if text is None or not text.isprintable():
            try:
                return unparsed(node)
            except (RecursionError, SyntaxError, ValueError):  # Python can't write it, so keep it as it is.
                if text is None:
                    raise NotPython(self.misplaced[node].lineno, "an f-string is too deeply nested to quote")
        return f"({text})" if isinstance(node, (ast.NamedExpr, ast.Yield, ast.YieldFrom)) else text

    def source_of(self, node):
        first, *rest = self.lines[node.lineno - 1:node.end_lineno]
        if not rest:
            return first[node.col_offset:node.end_col_offset].decode()
        return b"\n".join([first[node.col_offset:], *rest[:-1], rest[-1][:node.end_col_offset]]).decode()


def unparsed(node):
    text = ast.unparse(node)
    if "\\" in text:
        ast.parse(text)  # Before 3.12, Python may put an escape in an f-string's braces, where it can't be.
    return printable(text)


def expressions_in(string):
    """Returns what an f-string has in braces, including in its formats."""
    return [each.value for each in ast.walk(string) if isinstance(each, ast.FormattedValue)]


def has_string_of_lines(node):
    strings = (each for each in ast.walk(node) if isinstance(each, (ast.Constant, ast.JoinedStr)))
    return any(string.lineno != string.end_lineno for string in strings)
