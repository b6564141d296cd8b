"""Draws a small Python project from a seed, for reached.py, which supplies its builtins."""
import random
from collections import ChainMap, Counter, namedtuple

# What a name is expected to hold. It only steers the drawing, since Python is the judge.
Thing = namedtuple("Thing", "kind members")
FUNCTION = Thing("function", {})

# A scope's kind is module, class or function. In a method, `receivers` has self or cls, and super().
Scope = namedtuple("Scope", "kind names depth receivers")

MODULES = ["base", "arm.one", "arm.deep.two", "arm.deep", "arm.three", "arm", "main"]
PACKAGES = {"arm", "arm.deep"}
METHODS = ["solve", "move", "__hide", "__call__"]

# With so few, names often hide and replace each other. A tidy project numbers any repeats.
# Some are also names in Python's library, which mustn't matter.
FEW_NAMES = {
    "function": ["f", "g", "h"],
    "class": ["ABC", "Generic", "Protocol"],
    "instance": ["a", "b"],
    "module": ["m", "typing"],
}


def path_of(module):
    return module.replace(".", "/") + ("/__init__.py" if module in PACKAGES else ".py")


def indented(lines):
    return ["    " + line for line in lines]


def attempt(*lines):
    """A statement may fail, as when its name isn't bound yet. The rest still runs."""
    return ["with ignoring_errors:", *indented(lines)]


def inside(outer, kind, names, receivers):
    around = outer.names.parents if outer.kind == "class" else outer.names
    return Scope(kind, around.new_child(names), outer.depth + 1, receivers)


class Project:
    def __init__(self, seed, is_tidy):
        self.rng, self.is_tidy, self.name_counts = random.Random(seed), is_tidy, Counter()
        self.modules, self.files = {name: Thing("module", {}) for name in MODULES}, {}
        self.declared = set()  # The global or nonlocal names of the function that's being drawn.
        self.imports = []  # Each name that's imported, as its module, its name there, the importer and its alias.
        for self.module in MODULES:
            package, _, name = self.module.rpartition(".")
            if package:
                self.modules[package].members[name] = self.modules[self.module]
            scope = Scope("module", ChainMap(self.modules[self.module].members), 0, {})
            lines = self.files[path_of(self.module)] = self.statements(scope, self.rng.randint(4, 14))
            if self.chance(0.2):
                lines.append(f"__all__ = {[name for name in scope.names if self.chance(0.7)]}")
        self.add_cycles()

    def add_cycles(self):
        """Imports some names back, and assigns some to themselves. That gives none a new meaning."""
        for module, name, importer, alias in self.imports:
            lines = self.files[path_of(module)]
            is_exported = not any(line.startswith("__all__") and repr(name) not in line for line in lines)
            if is_exported and self.chance(0.3):
                lines += ["if boom == bucket:", f"    from {importer} import {alias} as {name}"]
            if self.chance(0.1):
                self.files[path_of(importer)] += attempt(f"{alias}_again = {alias}", f"{alias} = {alias}_again")

    def chance(self, probability):
        return self.rng.random() < probability

    def bind(self, names, thing):
        name = self.rng.choice(FEW_NAMES[thing.kind])
        self.name_counts[name] += 1
        if self.is_tidy and self.name_counts[name] > 1:
            name += str(self.name_counts[name])
        names[name] = thing
        return name

    def pick(self, names, *kinds):
        """Returns an expression that probably holds one of those kinds, and its Thing."""
        for _ in range(20):
            members, parts = names, []
            while members and len(parts) < 4:
                name, thing = self.rng.choice(list(members.items()))
                members, parts = thing.members, parts + [name]
                if thing.kind in kinds and (not members or self.chance(0.5)):
                    return ".".join(parts), thing
        return self.rng.choice(FEW_NAMES[kinds[0]]), Thing(kinds[0], {})

    def statements(self, scope, count):
        forms = [self.call] * 4 + [self.alias, self.instance]
        forms += [self.function, self.class_tree] * {0: 2, 1: 1, 2: 1}.get(scope.depth, 0)
        forms += [self.an_import] * 3 * (scope.kind == "module")
        forms += [self.own_call] * 3 * bool(scope.receivers) + [self.attribute] * 2 * ("self" in scope.receivers)
        forms += [self.rebinding, self.hidden_call] * (not self.is_tidy)
        return [line for _ in range(count) for line in self.rng.choice(forms)(scope)]

    def call(self, scope):
        callee, _ = self.pick(scope.names, "function", "class", "instance")
        receiver = self.pick(scope.names, "instance")[0] + ", " if self.chance(0.15) else ""
        call = f"{callee}({receiver}bucket, boom)"
        return attempt(self.rng.choice([call, call, f"(lambda: {call})()", f"[{call} for _ in 'x']", f"f'{{{call}}}'"]))

    def own_call(self, scope):
        # NOTES.md takes a method not to be overridden, so these aren't made for a subclass.
        callee, _ = self.pick(scope.receivers, "function", "class", "instance")
        actual = "type(self)" if "self" in scope.receivers else "cls"
        return attempt(f"if {actual} is __class__: {callee}(bucket, boom)")

    def hidden_call(self, scope):
        (value, _), name = self.pick(scope.names, "function"), self.rng.choice(FEW_NAMES["function"])
        call = f"{name}(bucket, boom)"
        return attempt(self.rng.choice([
            f"(lambda {name}: {call})({value})",
            f"(lambda {name}={call}: 0)()",
            f"[{call} for {name} in [{value}]]",
            f"[0 for {name} in [{call}]]",
        ]))

    def alias(self, scope):
        value, thing = self.pick(scope.names, "function", "class", "instance", "module")
        return attempt(f"{self.bind(scope.names, thing)} = {value}")

    def instance(self, scope):
        value, thing = self.pick(scope.names, "class")
        name = self.bind(scope.names, Thing("instance", thing.members))
        return attempt(f"{name}{self.rng.choice(['', f': {value}'])} = {value}(bucket, boom)")

    def attribute(self, scope):
        value, thing = self.pick(scope.names, "function", "instance")
        return attempt(f"self.{self.bind(scope.receivers['self'].members, thing)} = {value}")

    def rebinding(self, scope):
        value = "foreign" if self.chance(0.3) else self.pick(scope.names, "function")[0]
        name = self.bind(scope.names, FUNCTION)
        return attempt(*self.rng.choice([
            [f"{name}, _ = {value}, 0"],
            [f"for {name} in [{value}]: pass"],
            [f"with holding({value}) as {name}: pass"],
            [f"({name} := {value})"],
            [f"if boom == bucket: {name} = {value}"],
            [f"match {value}:", f"    case {name}: pass"],
            [f"del {name}"],
        ]))

    def function(self, scope):
        name = self.bind(scope.names, FUNCTION)
        if scope.kind == "class":
            return self.method(scope, name) + attempt(f"{name}(bucket, boom)")
        lines = [f"def {name}(boom, bucket):", *self.body(scope, "may_run", scope.receivers)]
        return lines + attempt(f"{name}(bucket, boom)", *[f"later({name})"] * (scope.depth == 0))

    def method(self, scope, name):
        own = Thing("instance", scope.names.maps[0])
        match "plain" if name.endswith("__") else self.rng.choice(["plain", "plain", "static", "class"]):
            case "plain":
                body = self.body(scope, "may_run and isinstance(self, __class__)", {"self": own, "super()": own})
                return [f"def {name}(self, boom, bucket):", *body]
            case "class":
                body = self.body(scope, "may_run", {"cls": own, "super()": own})
                return ["@classmethod", f"def {name}(cls, boom, bucket):", *body]
        return ["@staticmethod", f"def {name}(boom, bucket):", *self.body(scope, "may_run", {})]

    def body(self, outer, condition, receivers):
        lines, name = [], self.rng.choice(FEW_NAMES["function"])
        if not self.is_tidy and self.chance(0.3):
            is_local = outer.kind == "function" and name in outer.names.maps[0].keys() - self.declared
            lines = [f"nonlocal {name}" if is_local else f"global {name}"]
        outer_declared, self.declared = self.declared, {name} if lines else set()
        scope = inside(outer, "function", {}, receivers)
        statements = self.statements(scope, self.rng.randint(0, max(5 - scope.depth, 1)))
        self.declared = outer_declared
        return indented([*lines, "with arriving() as may_run:", f"    if not ({condition}): return", *indented(statements)])

    def class_tree(self, outer):
        picked = [self.pick(outer.names, "class") for _ in range(self.rng.choice([0, 1, 1, 2, 3]))]
        bases = {base: thing.members for base, thing in picked if thing.members}
        members = {**ChainMap(*bases.values()), "__init__": FUNCTION}
        scope = inside(outer, "class", members, {})
        methods = self.rng.sample(METHODS, self.rng.randint(0, 3)) + ["__init__"] * (not bases or self.chance(0.5))
        members.update(dict.fromkeys(methods, FUNCTION))
        lines = [line for name in methods for line in self.method(scope, name)]
        if not self.is_tidy:
            lines += self.statements(scope, self.rng.randint(0, 4))
            bases = self.rng.sample([*bases, "Foreign"], len(bases) + 1) if self.chance(0.1) else bases
        name = self.bind(outer.names, Thing("class", members))
        heading = f"class {name}({', '.join(bases)}):"
        return attempt(heading, *indented(lines or ["pass"]), *[f"later({name})"] * (outer.depth == 0))

    def an_import(self, scope):
        earlier = MODULES[:MODULES.index(self.module)]
        if not earlier and self.is_tidy:
            return []
        target = self.rng.choice(earlier if self.is_tidy or (earlier and self.chance(0.9)) else MODULES)
        module, (package, _, last) = self.modules[target], target.rpartition(".")
        form = self.rng.choice(["plain", "as", "name", "name", "star"])
        if form == "plain":
            top = target.partition(".")[0]
            scope.names[top] = self.modules[top]
            return attempt(f"import {target}")
        if form == "as" or not module.members:
            return attempt(f"import {target} as {self.bind(scope.names, module)}")
        if form == "star":
            scope.names.update(module.members)
            self.imports += [(target, name, self.module, name) for name in module.members]
            return attempt(f"from {self.spelling(target)} import *")
        name, thing = self.rng.choice(list(module.members.items()))
        if not self.is_tidy and package == self.module and self.chance(0.5):
            alias = last  # A package may hide its submodule, as in `from .engine import engine`.
        elif not self.is_tidy and self.chance(0.5):
            alias, scope.names[name] = name, thing
        else:
            alias = self.bind(scope.names, thing)
        self.imports.append((target, name, self.module, alias))
        return attempt(f"from {self.spelling(target)} import {name} as {alias}")

    def spelling(self, target):
        """Returns a module's name, which inside the package may be relative."""
        package = self.module if self.module in PACKAGES else self.module.rpartition(".")[0]
        if not package or not target.startswith("arm") or self.chance(0.3):
            return target
        dots = "."
        while not (target + ".").startswith(package + "."):
            package, dots = package.rpartition(".")[0], dots + "."
        return dots + target[len(package) + 1:]
