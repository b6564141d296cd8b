"""Reads the fields of dataclasses and named tuples, which are their constructors' parameters."""
import ast

from stet import Field, FunctionKind, Parameter, ParameterKind

from .nodes import has_option, last_name, options_of, printable, strings_in, without_subscript


def generated_constructor(node, class_index):
    """Returns the name, kind and parameters of the method that Python writes for a class, if it writes one."""
    if "NamedTuple" in map(last_name, node.bases):
        fields = [field.parameter for field in fields_of(node) if field.is_passed]
        return "__new__", FunctionKind.new, [Parameter("cls"), *fields]
    decorator = dataclass_decorator(node)
    has_init = any(isinstance(each, ast.FunctionDef) and each.name == "__init__" for each in node.body)
    if decorator and not has_init and not has_option(decorator, "init", False):
        return "__init__", FunctionKind.dataclass_init(class_index), [Parameter("self")]
    return None


def dataclass_decorator(node):
    return next((each for each in node.decorator_list if last_name(each) == "dataclass"), None)


def fields_of(node):
    """Returns the fields that the annotations in a dataclass or a NamedTuple declare."""
    fields, is_keyword_only = [], has_option(dataclass_decorator(node), "kw_only", True)
    for each in node.body:
        if not isinstance(each, ast.AnnAssign) or not isinstance(each.target, ast.Name):
            continue
        marker = marker_of(each.annotation)
        field = each.value if is_field(each.value) else None
        if marker == "KW_ONLY":
            is_keyword_only = True
        else:
            is_passed = marker != "ClassVar" and not has_option(field, "init", False)
            is_overridden = has_option(field, "kw_only", not is_keyword_only)
            kind = ParameterKind.keyword_only if is_keyword_only != is_overridden else ParameterKind.ordinary
            has_default = options_of(field).keys() & {"default", "default_factory"} if field else each.value
            fields.append(Field(Parameter(each.target.id, kind, bool(has_default)), is_passed, not each.value))
    return fields


def marker_of(annotation):
    """Returns ClassVar for `typing.ClassVar[int]`, even in quotes."""
    if isinstance(annotation, ast.Constant) and isinstance(annotation.value, str):
        return annotation.value.partition("[")[0].rpartition(".")[2].strip()
    return last_name(without_subscript(annotation))


def is_field(node):
    return isinstance(node, ast.Call) and last_name(node) == "field"


def leaves_value(statement):
    """A bare annotation leaves no value in its class, and nor does a `field()` with no default."""
    if not isinstance(statement, ast.AnnAssign):
        return True
    return "default" in options_of(statement.value) if is_field(statement.value) else bool(statement.value)


def named_tuple_fields(node):
    """Returns the parameters of `namedtuple("Pin", "x y")`, and None for any other expression."""
    match node:
        case ast.Call(args=[_, ast.Constant(value=str(text))]) if last_name(node) == "namedtuple":
            names = text.replace(",", " ").split()
        case ast.Call(args=[_, items]) if last_name(node) == "namedtuple":
            names = strings_in(items)
        case _:
            return None
    has_default = "defaults" in options_of(node)
    return names and [Parameter(printable(name), has_default=has_default) for name in names]
