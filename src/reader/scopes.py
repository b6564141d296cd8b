"""Keeps what each scope binds, and finds the scope that a name belongs to."""
import ast
import builtins
from collections import defaultdict, namedtuple

from stet import Binding, Reference, Scope, Step

from .nodes import last_name

# A binding to an expression. It can't be made a Reference until every scope's names are known.
Alias = namedtuple("Alias", "node block")

# A class that's being read: its index, its node, its bases, and the blocks that `Class` has the scopes of.
OpenClass = namedtuple("OpenClass", "index node bases body instance")


class Block:
    """A scope that's being read. Its kind is module, class, function, comprehension or hidden."""

    def __init__(self, index, kind, parent):
        self.index, self.kind, self.parent = index, kind, parent
        self.module = parent.module if parent else self
        self.names, self.globals, self.nonlocals = {}, set(), set()
        self.imported = set()  # Those of its names that an import binds.
        self.open_class = parent and parent.open_class
        self.function = None  # If it's the body of a `def`, that function's index.
        self.within = parent.within if parent else []  # The index of each `def` whose body has it.
        self.holder = parent.holder if parent else ""  # Those and the classes, as in `Arm.dig`.
        self.receiver = None  # In a method and its inner functions, the name of its `self`.
        self.first_parameter = parent.first_parameter if kind == "comprehension" else None
        self.certain = set()  # In a class's body, the names that it binds under no condition.
        self.doubtful = set()  # In a class's body, its names that may mean a global there.

    def bind(self, name, *bindings):
        self.names.setdefault(self.mangled(name), []).extend(bindings)

    def bind_import(self, name, binding):
        self.imported.add(self.mangled(name))
        self.bind(name, binding)

    def qualified(self, name):
        return f"{self.holder}.{name}" if self.holder else name

    def mangled(self, name):
        """Returns what Python makes of a name here. In class Arm, `__solve` is `_Arm__solve`."""
        if name[:2] != "__" or name[-2:] == "__" or not self.open_class:
            return name
        owner = self.open_class.node.name.lstrip("_")
        return f"_{owner}{name}" if owner else name

    def owner_of(self, name):
        """Returns the block that a name used here belongs to, by Python's rules."""
        block = self
        while block.parent:
            if block is self or block.kind != "class":
                if name in block.globals:
                    break
                if name in block.names and name not in block.nonlocals:
                    return block
            block = block.parent
        return self.module


class Scopes:
    """All the blocks of one file."""

    def __init__(self):
        self.blocks = []
        self.module = self.add("module", None)
        self.copies = []  # Each assignment of one name to another, with its block.

    def add(self, kind, parent):
        self.blocks.append(Block(len(self.blocks), kind, parent))
        return self.blocks[-1]

    def note_copy(self, name, origin, block):
        self.copies.append((name, origin, block))

    def finish(self, has_star_imports):
        """Returns each block's Scope. This comes after the last binding, and before any `reference_to`."""
        self.mark_doubtful_names(has_star_imports)
        self.mark_copied_builtins()
        scopes = [Scope({}) for _ in self.blocks]
        for block in self.blocks:
            for name, bindings in block.names.items():
                owned = scopes[block.owner_of(name).index].names.setdefault(name, [])
                owned.extend(map(finished_binding, bindings))
        return scopes

    def mark_doubtful_names(self, has_star_imports):
        """Where a class's body hasn't bound one of its names, a global or a base's member answers."""
        outer = {name for block in self.blocks for name in block.names if block.owner_of(name) is self.module}
        outer.update(dir(builtins))
        for body in (block for block in self.blocks if block.kind == "class"):
            names = set(body.names)
            body.doubtful = names if has_star_imports else names & outer
            if body.open_class.bases:
                for name in names - body.certain - body.globals - body.nonlocals:
                    body.bind(name, Binding.unknown)

    def mark_copied_builtins(self):
        """A global that's copied back to itself, as in `open = open`, may get the builtin of its name."""
        origins = defaultdict(set)
        for name, origin, block in self.copies:
            if block.owner_of(name) is block.owner_of(origin) is self.module:
                origins[name].add(origin)
        for name in origins.keys() & dir(builtins):
            reached, newest = set(), {name}
            while newest := {origin for each in newest for origin in origins[each]} - reached:
                reached |= newest
            if name in reached:
                self.module.bind(name, Binding.unknown)


def finished_binding(binding):
    if not isinstance(binding, Alias):
        return binding
    reference = reference_to(binding.node, binding.block)
    return Binding.alias(reference) if reference else Binding.unknown


def reference_to(node, block):
    steps = []
    while isinstance(node, (ast.Attribute, ast.Call)):
        if isinstance(node, ast.Attribute):
            steps.append(Step.attribute(block.mangled(node.attr)))
            node = node.value
        elif getattr(node.func, "id", None) == "super" and block.open_class:
            steps.append(Step.parents(block.open_class.index))
            node = receiver_of_super(node, block)
        else:
            steps.append(Step.call)
            node = node.func
    if isinstance(node, ast.Name) and (name := block.mangled(node.id)) not in block.doubtful:
        return Reference(block.owner_of(name).index, name, steps[::-1])
    return None


def receiver_of_super(call, block):
    """Returns the instance or the class that `super` binds to, or None if it names another class."""
    match call.args:
        case [] if block.first_parameter:
            return ast.Name(block.first_parameter)
        case [own_class, receiver] if last_name(own_class) == block.open_class.node.name:
            return receiver
    return None
