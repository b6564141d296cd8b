"""Sees a value through a change of units. The constants here are README.md's, such as `2` and `DEG`."""
import ast
from itertools import pairwise

from .nodes import root_of


def scaled_value(node):
    """Returns what a product multiplies or divides by constants, or None if it has no one such value."""
    value = node
    while True:
        match value:
            case ast.BinOp(op=ast.Mult() | ast.Div(), left=left, right=right) if is_constant(right):
                value = left
            case ast.BinOp(op=ast.Mult(), left=left, right=right) if is_constant(left):
                value = right
            case _:
                return None if isinstance(value, ast.BinOp) or is_constant(value) else value


def is_constant(node):
    """Numbers and names such as `math.pi` and `DEG` are, as are their negatives, products and quotients."""
    pending = [node]
    while pending:
        match pending.pop():
            case ast.BinOp(op=ast.Mult() | ast.Div(), left=left, right=right):
                pending += left, right
            case ast.UnaryOp(op=ast.USub(), operand=operand):
                pending.append(operand)
            case ast.Constant(value=number) if type(number) in (int, float):  # True is an instance of int.
                pass
            case (ast.Name(id=name) | ast.Attribute(attr=name)) as dotted if name == "pi" or name.isupper():
                if not isinstance(root_of(dotted), ast.Name):
                    return False
            case _:
                return False
    return True


def unscaled_text(path, quoter):
    """Returns a value's text without the constants on its `name_path`, or None if there are none."""
    text = None
    for inner, outer in pairwise(reversed(path)):
        if isinstance(outer, ast.BinOp):
            text = text or quoter.text_of(inner)
        elif text:
            text = text_around(text, outer, quoter)
    return text


def text_around(text, node, quoter):
    """Returns the text of a node on a name's path, given that of the next node in."""
    owner = f"({text})" if text.startswith(("-", "await ")) else text
    match node:
        case ast.UnaryOp():
            return f"-{text}"
        case ast.Await():
            return f"await {owner}"
        case ast.Attribute(attr=name):
            return f"{owner}.{name}"
        case ast.Subscript(slice=key):
            return f"{owner}[{quoter.text_of(key)}]"
        case ast.Call(args=[]):
            return f"{owner}()"
        case ast.Call(func=conversion, args=[_, *rest], keywords=keywords):
            return f"{quoter.text_of(conversion)}({', '.join([text, *map(quoter.text_of, rest + keywords)])})"
