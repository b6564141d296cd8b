"""Reads an argument: how it's passed, how it's written, and the name that describes it."""
import ast
import unicodedata

from stet import Argument, Passing

from .constants import scaled_value, unscaled_text
from .nodes import last_name, printable, root_of

# A value that passes through one of these is still what its name says.
CONVERSIONS = {"abs", "deg2rad", "degrees", "float", "int", "rad2deg", "radians", "round", "str"}


def argument_of(node, block, quoter):
    if isinstance(node, ast.keyword):
        passing = Passing.keyword(node.arg) if node.arg else Passing.double_star
        node = node.value
    elif isinstance(node, ast.Starred):
        passing, node = Passing.star, node.value
    else:
        passing = Passing.position
    path = name_path(node, block)
    text, unscaled = quoter.text_of(node), unscaled_text(path, quoter)
    return Argument(passing, text, unscaled, name_parts(path), local_to(path, block))


def name_path(value, block):
    """Returns the nodes that a value's name is seen through, from the value to the innermost that names it.

    For `-radians(arm["boom"] / 10)`, they're the sign, the call, the division, the subscript and `arm`.
    For `(load(1) * 2).boom` there's only the attribute, since nothing inside it gives a name.
    """
    path, node = [], value
    while node:
        path.append(node)
        node = value_inside(node, block)
    while path and not gives_name(path[-1]):
        path.pop()
    return path


def value_inside(node, block):
    """Returns the value whose name a node keeps, or None if it keeps none."""
    match node:
        case ast.Name() | ast.Constant():  # Most arguments end here, so they come first.
            return None
        case ast.Attribute() | ast.Subscript() | ast.Await():
            return node.value
        case ast.UnaryOp(op=ast.USub()):
            return node.operand
        case ast.Call(args=[], keywords=[]):
            return node.func
        case ast.Call(args=[first, *_]) if is_conversion(node.func, block):
            return first
        case ast.BinOp():
            return scaled_value(node)
    return None


def is_conversion(function, block):
    """`np.round(boom)` is still boom, but `boom.round(digits)` isn't digits."""
    if last_name(function) not in CONVERSIONS:
        return False
    root = root_of(function)
    if not isinstance(root, ast.Name):
        return False
    name = block.mangled(root.id)
    owner = block.owner_of(name)
    return root is function or name in owner.imported or name not in owner.names


def gives_name(node):
    return isinstance(node, (ast.Name, ast.Attribute)) or key_of(node) is not None


def name_parts(path):
    """Returns arm and boom for the path of `-radians(arm["boom"] / 10)`."""
    parts = []
    for node in reversed(path):
        if isinstance(node, ast.Name):
            parts.append(node.id)
        elif isinstance(node, ast.Attribute):
            parts.append(node.attr)
        elif key := key_of(node):
            parts.extend(parts_of_key(key))
    return parts


def local_to(path, block):
    """Returns the index of the `def` whose own variable a name starts with, if there is one."""
    if path and isinstance(path[-1], ast.Name):
        return block.owner_of(block.mangled(path[-1].id)).function
    return None


def key_of(node):
    """Returns boom for `arm["boom"]`, and None for anything but a subscript by a string."""
    match node:
        case ast.Subscript(slice=ast.Constant(value=str(key))):
            return key
    return None


def parts_of_key(key):
    """Returns `arm`, `boom_angle` and `max deg` for "/arm/boom_angle.max:deg"."""
    parts = ("".join(map(unpunctuated, part)) for part in key.replace("/", ".").split("."))
    return [printable(part) for part in parts if part.strip("_ ")]


def unpunctuated(char):
    """An underscore stays, since a key may be exactly a parameter's name."""
    is_separator = char.isspace() or unicodedata.category(char)[0] in "PS"
    return " " if is_separator and char != "_" else char
