"""The Python side of syntax.stet: lists a file's scopes, definitions and calls.

This file walks the tree. Each job that it needs done on the way has a module in reader/.
"""
import ast
import warnings
from importlib.util import decode_source

from stet import Binding, Call, Exports, Function, FunctionKind, Module, ModuleName, NotPython, Parameter

from reader.arguments import argument_of
from reader.classes import bases_of, finished_class, names_set_by
from reader.fields import generated_constructor, named_tuple_fields
from reader.functions import function_kind, instance_of, parameters_of
from reader.nodes import is_literal, last_name, printable, strings_in
from reader.quoting import Quoter
from reader.scopes import Alias, OpenClass, Scopes, reference_to

# The parser warns about such things as unknown escapes, which aren't this tool's business.
warnings.simplefilter("ignore")

# A function with one of these decorators isn't what a call of its name reaches.
PROPERTIES = {"abstractproperty", "cached_property", "deleter", "getter", "property", "setter"}


def parse(source: bytes) -> Module:
    try:
        text = decode_source(source)
        tree = ast.parse(text)
    except SyntaxError as error:
        raise NotPython(error.lineno, printable(error.msg))
    except (ValueError, LookupError) as error:  # The bytes don't fit the file's encoding.
        raise NotPython(None, printable(str(error)))
    except (RecursionError, MemoryError):
        raise NotPython(None, "too deeply nested for Python's parser")
    return Reader(text).read(tree)


class Reader:
    """Walks a tree without recursion, since a long sum is a very deep one."""

    def __init__(self, text):
        self.scopes, self.quoter = Scopes(), Quoter(text)
        self.functions, self.calls, self.pending = [], [], []
        self.classes, self.star_imports, self.import_lines = [], [], []

    def read(self, tree):
        self.visit(self.scopes.module, tree)
        while self.pending:
            node, block = self.pending.pop()
            READ_METHODS.get(type(node), Reader.read_children)(self, node, block)

        scopes = self.scopes.finish(has_star_imports=bool(self.star_imports))
        calls = [self.finished_call(node, block) for node, block in self.calls]
        calls.sort(key=lambda call: (call.line, call.column))
        classes = [finished_class(open_class, block) for open_class, block in self.classes]
        return Module(scopes, self.functions, classes, calls, self.star_imports, self.exports())

    def exports(self):
        if any(last_name(getattr(call.func, "value", None)) == "__all__" for call, _ in self.calls):
            return None  # It's changed by a call such as `__all__.extend(...)`.
        match self.scopes.module.names.get("__all__"):
            case [Alias(node=node)]:
                if (names := strings_in(node)) is not None:
                    return Exports(names, any(line <= node.lineno for line in self.import_lines))
        return None

    def add_function(self, name, node, kind, parameters):
        self.functions.append(Function(name, node.lineno, kind, parameters))
        return len(self.functions) - 1

    def add_class(self, node, block):
        """Returns the class's index, and the block for its body."""
        body = self.scopes.add("class", block)
        body.holder = block.qualified(node.name)
        instance = self.scopes.add("hidden", block)
        body.open_class = OpenClass(len(self.classes), node, bases_of(node), body, instance)
        self.classes.append((body.open_class, block))
        return body.open_class.index, body

    def add_named_tuple(self, name, call, fields, block):
        node = ast.ClassDef(name=name, bases=[], keywords=[], body=[], decorator_list=[])
        index, body = self.add_class(node, block)
        new = self.add_function(name, call, FunctionKind.new, [Parameter("cls"), *fields])
        body.bind("__new__", Binding.function(new))
        return index

    def visit(self, block, *nodes):
        self.pending.extend((node, block) for node in reversed(nodes) if node)

    def read_children(self, node, block):
        self.visit(block, *ast.iter_child_nodes(node))

    def read_call(self, node, block):
        self.calls.append((node, block))
        self.read_children(node, block)

    def read_f_string(self, node, block):
        self.quoter.note_f_string(node)
        self.read_children(node, block)

    def read_function(self, node, block):
        parameters = parameters_of(node.args)
        decorators = set(map(last_name, node.decorator_list))
        kind = function_kind(node.name, decorators, block)
        name = node.name if kind == FunctionKind.plain else f"{block.open_class.node.name}.{node.name}"
        index = self.add_function(name, node, kind, parameters)
        if decorators & PROPERTIES:
            block.bind(node.name, Binding.unknown)
        elif "overload" not in decorators:
            block.bind(node.name, Binding.function(index))

        body = self.scopes.add("function", block)
        body.function, body.within = index, [*block.within, index]
        body.holder = block.qualified(node.name)
        if all(parameter.name != block.receiver for parameter in parameters):
            body.receiver = block.receiver
        for first in (node.args.posonlyargs + node.args.args)[:1]:
            body.first_parameter = first.arg
            if kind == FunctionKind.method:
                body.receiver = first.arg
                body.bind(first.arg, Binding.instance(block.open_class.index))
            elif kind in (FunctionKind.class_method, FunctionKind.new):
                body.bind(first.arg, Binding.class_(block.open_class.index))
        for each in node.args.posonlyargs + node.args.args + node.args.kwonlyargs:
            if each.annotation:
                body.names.setdefault(body.mangled(each.arg), [instance_of(each.annotation, block)])
        for parameter in parameters:
            body.names.setdefault(body.mangled(parameter.name), [Binding.unknown])
        self.visit(block, *node.decorator_list, node.args, node.returns)
        self.visit(body, *node.body)

    def read_lambda(self, node, block):
        body = self.scopes.add("function", block)
        for parameter in parameters_of(node.args):
            body.bind(parameter.name, Binding.unknown)
        self.visit(block, node.args)
        self.visit(body, node.body)

    def read_class(self, node, block):
        index, body = self.add_class(node, block)
        block.bind(node.name, Binding.class_(index))
        if constructor := generated_constructor(node, index):
            method, kind, parameters = constructor
            body.bind(method, Binding.function(self.add_function(node.name, node, kind, parameters)))
        body.certain = {*body.names, *(body.mangled(name) for each in node.body for name in names_set_by(each))}
        self.visit(block, *node.decorator_list, *node.bases, *node.keywords)
        self.visit(body, *node.body)

    def read_comprehension(self, node, block):
        first = node.generators[0]
        rest = [child for child in ast.iter_child_nodes(node) if child is not first]
        self.visit(block, first.iter)
        self.visit(self.scopes.add("comprehension", block), first.target, *first.ifs, *rest)

    def read_assignment(self, node, block):
        for target in node.targets:
            self.assign(target, node.value, block)
        self.visit(block, node.value)

    def read_annotated_assignment(self, node, block):
        self.store(node.target, [instance_of(node.annotation, block)], block)
        self.visit(block, node.annotation, node.value)

    def assign(self, target, value, block):
        if is_literal(value, None):  # None can't be called, so it's never what a call reaches.
            bindings = []
        elif fields := named_tuple_fields(value):
            name = last_name(target) or "namedtuple"
            bindings = [Binding.class_(self.add_named_tuple(name, value, fields, block))]
        else:
            bindings = [Alias(value, block)]
        if isinstance(target, ast.Name) and isinstance(value, ast.Name):
            self.scopes.note_copy(target.id, value.id, block)
        self.store(target, bindings, block)

    def store(self, target, bindings, block):
        match target:
            case ast.Name(id=name):
                block.bind(name, *bindings)
            case ast.Attribute(value=ast.Name(id=block.receiver), attr=name):
                block.open_class.instance.bind(block.mangled(name), *bindings)
            case ast.Attribute(value=owner):
                self.visit(block, owner)
            case _:
                self.visit(block, target)

    def read_walrus(self, node, block):
        self.visit(block, node.value)
        while block.kind == "comprehension":
            block = block.parent
        block.bind(node.target.id, Binding.unknown)

    def read_variable(self, node, block):
        if is_target(node, block):
            block.bind(node.id, Binding.unknown)

    def read_attribute(self, node, block):
        if is_target(node, block):
            self.store(node, [Binding.unknown], block)
        else:
            self.visit(block, node.value)

    def read_import(self, node, block):
        self.import_lines.append(node.lineno)
        for each in node.names:
            parts = each.name.split(".")
            if each.asname and len(parts) > 1:  # The package may have something else by that name.
                block.bind_import(each.asname, Binding.imported(ModuleName(0, parts[:-1]), parts[-1]))
            else:
                block.bind_import(each.asname or parts[0], Binding.module(ModuleName(0, parts[:1])))

    def read_from_import(self, node, block):
        self.import_lines.append(node.lineno)
        module = ModuleName(node.level, node.module.split(".") if node.module else [])
        for each in node.names:
            if each.name == "*":
                self.star_imports.append(module)
            else:
                block.bind_import(each.asname or each.name, Binding.imported(module, each.name))

    def read_capture(self, node, block):
        """An `except` or a pattern may give a name to what it catches."""
        if name := node.rest if isinstance(node, ast.MatchMapping) else node.name:
            block.bind(name, Binding.unknown)
        self.read_children(node, block)

    def read_global(self, node, block):
        block.globals.update(map(block.mangled, node.names))

    def read_nonlocal(self, node, block):
        block.nonlocals.update(map(block.mangled, node.names))

    def finished_call(self, node, block):
        callee = reference_to(node.func, block)
        line, column = self.quoter.place_of(node)

        # The arguments' ends are in order, even where their starts are misplaced.
        written = sorted(node.args + node.keywords, key=lambda each: (each.end_lineno, each.end_col_offset))
        return Call(
            line=line,
            column=column,
            within=block.within,
            holder=block.holder,
            callee=callee,
            callee_text=self.quoter.text_of(node.func) if callee else "",
            arguments=[argument_of(each, block, self.quoter) for each in written],
        )


# Of any other node, only the children are read.
READ_METHODS = {
    ast.Call: Reader.read_call,
    ast.JoinedStr: Reader.read_f_string,
    ast.FunctionDef: Reader.read_function,
    ast.AsyncFunctionDef: Reader.read_function,
    ast.Lambda: Reader.read_lambda,
    ast.ClassDef: Reader.read_class,
    ast.ListComp: Reader.read_comprehension,
    ast.SetComp: Reader.read_comprehension,
    ast.DictComp: Reader.read_comprehension,
    ast.GeneratorExp: Reader.read_comprehension,
    ast.Assign: Reader.read_assignment,
    ast.AnnAssign: Reader.read_annotated_assignment,
    ast.NamedExpr: Reader.read_walrus,
    ast.Name: Reader.read_variable,
    ast.Attribute: Reader.read_attribute,
    ast.Import: Reader.read_import,
    ast.ImportFrom: Reader.read_from_import,
    ast.ExceptHandler: Reader.read_capture,
    ast.MatchAs: Reader.read_capture,
    ast.MatchStar: Reader.read_capture,
    ast.MatchMapping: Reader.read_capture,
    ast.Global: Reader.read_global,
    ast.Nonlocal: Reader.read_nonlocal,
}


def is_target(node, block):
    """Whether a name or an attribute is bound here. In a class's body, `del` uncovers something else."""
    return isinstance(node.ctx, ast.Store) or (isinstance(node.ctx, ast.Del) and block.kind == "class")
