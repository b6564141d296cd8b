"""Answers small questions about any node of a tree."""
import ast


def last_name(node):
    """Returns cache for `cache`, `functools.cache` or `cache()`, and None if there's no such name."""
    if isinstance(node, ast.Call):
        node = node.func
    return getattr(node, "id", None) or getattr(node, "attr", None)


def root_of(node):
    """Returns what comes before the dots, such as `links[0]` in `links[0].pin.x`."""
    while isinstance(node, ast.Attribute):
        node = node.value
    return node


def without_subscript(node):
    return node.value if isinstance(node, ast.Subscript) else node


def options_of(node):
    """Returns a call's keyword arguments by name. Anything else has none."""
    return {option.arg: option.value for option in getattr(node, "keywords", [])}


def has_option(node, name, value):
    return is_literal(options_of(node).get(name), value)


def is_literal(node, value):
    """Whether a node is `None`, `True` or `False`, whichever is given."""
    return isinstance(node, ast.Constant) and node.value is value


def strings_in(node):
    """Returns the items of a list or a tuple of string literals, and None for anything else."""
    if isinstance(node, (ast.List, ast.Tuple)):
        if all(isinstance(item, ast.Constant) and isinstance(item.value, str) for item in node.elts):
            return [printable(item.value) for item in node.elts]
    return None


def printable(text):
    """Escapes lone surrogates, which Stet's text can't hold."""
    return text.encode(errors="backslashreplace").decode()
