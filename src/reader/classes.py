"""Reads a class's bases, and what its body binds."""
import ast

from stet import Class

from .fields import dataclass_decorator, fields_of, leaves_value
from .nodes import last_name, without_subscript
from .scopes import reference_to


def bases_of(node):
    return [without_subscript(base) for base in node.bases if last_name(base) != "object"]


def names_set_by(statement):
    """Returns the names that a definition or a plain assignment binds."""
    match statement:
        case ast.FunctionDef(name=name) | ast.AsyncFunctionDef(name=name) | ast.ClassDef(name=name):
            return [name]
        case ast.AnnAssign(target=ast.Name(id=name)):
            return [name]
        case ast.Assign(targets=targets):
            return [target.id for target in targets if isinstance(target, ast.Name)]
    return []


def finished_class(open_class, block):
    references = [reference_to(base, block) for base in open_class.bases]
    fields = fields_of(open_class.node) if dataclass_decorator(open_class.node) else None
    valued_names = [name for each in open_class.node.body if leaves_value(each) for name in names_set_by(each)]
    return Class(fields, valued_names, references, open_class.body.index, open_class.instance.index)
