"""Reads a function's heading: its kind, its parameters, and what their annotations say."""
import ast

from stet import Binding, FunctionKind, Parameter, ParameterKind

from .nodes import last_name
from .scopes import Alias

# Python makes these class methods, with no decorator.
IMPLICIT_CLASS_METHODS = {"__class_getitem__", "__init_subclass__"}

# An annotation such as Optional[Arm] means the class in its brackets.
TYPE_WRAPPERS = {"Annotated", "ClassVar", "Final", "Optional"}


def function_kind(name, decorators, block):
    if block.kind != "class":
        return FunctionKind.plain
    if name == "__new__":
        return FunctionKind.new
    if decorators & {"staticmethod", "abstractstaticmethod"}:
        return FunctionKind.static
    if decorators & {"classmethod", "abstractclassmethod"} or name in IMPLICIT_CLASS_METHODS:
        return FunctionKind.class_method
    return FunctionKind.method


def parameters_of(arguments):
    positional = [(each, ParameterKind.positional_only) for each in arguments.posonlyargs]
    positional += [(each, ParameterKind.ordinary) for each in arguments.args]
    first_default = len(positional) - len(arguments.defaults)
    parameters = []
    for at, (each, kind) in enumerate(positional):
        parameters.append(Parameter(each.arg, kind, at >= first_default))
    if arguments.vararg:
        parameters.append(Parameter(arguments.vararg.arg, ParameterKind.extra_positions, True))
    for each, default in zip(arguments.kwonlyargs, arguments.kw_defaults):
        parameters.append(Parameter(each.arg, ParameterKind.keyword_only, default is not None))
    if arguments.kwarg:
        parameters.append(Parameter(arguments.kwarg.arg, ParameterKind.extra_keywords, True))
    return parameters


def instance_of(annotation, block):
    """Returns the binding for a name with this annotation, which is as if the class were called."""
    node = annotation
    while True:
        match node:
            case ast.Constant(value=str(text)):
                try:
                    node = ast.parse(text, mode="eval").body
                except (SyntaxError, ValueError, RecursionError, MemoryError):
                    return Binding.unknown  # An annotation may be any text.
            case ast.BinOp(op=ast.BitOr(), left=ast.Constant(value=None), right=node):
                pass
            case ast.BinOp(op=ast.BitOr(), left=node, right=ast.Constant(value=None)):
                pass
            case ast.Subscript(value=wrapper, slice=inner) if last_name(wrapper) in TYPE_WRAPPERS:
                node = inner.elts[0] if isinstance(inner, ast.Tuple) and inner.elts else inner
            case ast.Subscript(value=node):
                pass
            case _:
                return Alias(ast.Call(node, [], []), block)
