# Reviews

## 2027-01-09, at 8eed694
I read the code and the claims, and ran the built program on these:
- Scaled values inside conversions, subscripts and `await`, with their accept lines.
- Names that repeat a word, differ only in case or aren't ASCII; ties; copied mistakes; recursion.
- Linked files and folders, a pipe, odd file names, a project with a copy of itself inside, and
  `--list` piped into `--accept`.
- 1,983 drawn calls in f-strings, with byte-order marks and each kind of line ending. All were
  quoted and placed rightly.
- A 17 MB file, 200,000 calls on one line, 250 parameters, and projects of 2,501 files.

Nothing panicked, and I found no fault in seeing a name through constants.

### Bugs, worst first
**1. Names that differ only in a repeated word, or in case, are taken for the same name.**

    def torque(theta_dot, theta_dot_dot, load): pass
    torque(load, theta_dot, theta_dot_dot)

Each argument has exactly one parameter's name, so the advice should be
`torque(theta_dot, theta_dot_dot, load)`. The program says `torque(theta_dot_dot, theta_dot, load)`,
with no `check by hand`, which passes the acceleration as the speed. That call then passes with
exit 0, even at `--margin 1`, and should be flagged. Likewise for `def area(D_rod, d_rod, load)`,
`area(load, D_rod, d_rod)` is told to become `area(d_rod, D_rod, load)`. The owner had the same harm
mended for `link` and `link_bar` (the ticket in 667cc3e).

**2. A guess between arguments that have names is given as if it were known.**

    def tip(boom_angle, stick_angle, bucket_angle): pass
    tip(bucket_angle, angles[0], angles[1])

Nothing says which of the `angles` goes where, so the finding should say to check them by hand, as
it does for `q[0]` and `q[1]`. The program says `tip(angles[1], angles[0], bucket_angle)` with no
warning, and following that puts in a swap that names can't show. For `def force(low, high, load)`,
it likewise reverses the pair in `force(load, rod * 0.8, rod * 1.2)` and in
`force(load, shoulder, elbow)`. README.md promises the line only for uninformative names, and doesn't
give this limit. The owner called such a guess a fault in the ticket in 667cc3e.

**3. An import of a linked file is missed, or is checked against another file's function.**
In a folder with `ln -s linkage_v2.py linkage.py`:

    # linkage_v2.py
    def tip(boom_angle, bucket_angle): pass
    # dig.py
    from linkage import tip
    tip(bucket_angle, boom_angle)

The swap should be flagged, as it is when linkage.py is a copy. The program says `Checked 0 of 1
call` and exits 0, even if it's given `dig.py linkage.py`.

Now let app/linkage.py link to ../shared/linkage_v2.py, let app/dig.py have the right call,
`tip(boom_angle, bucket_angle)`, and let old/linkage.py have `def tip(bucket_angle, boom_angle)`.
Python imports app/linkage.py, which is also NOTES.md's "nearest such module", so nothing should be
flagged. The program says that the call reaches old/linkage.py, and advises swapping it.

**4. A class's function that has no `self` has its first argument ignored.**

    class Geometry:
        def tip(boom_angle, bucket_angle): pass
        def reach(boom, stick, bucket): pass
    Geometry.tip(bucket_angle, boom_angle)
    Geometry.reach(stick, bucket, boom)

These are valid calls, and neither passes an instance. The first should be flagged, and the second
should become `reach(boom, stick, bucket)`. The program counts both as checked, passes the first,
and advises `reach(stick, boom, bucket)`, which is still swapped.

**5. Wrapping an accepted call can fail the build.** For `def tip(boom_angle, bucket_angle)`, list and
accept `tip(float(row["bucket_angle"]), boom_angle)`, and then break the line after `float(`.
README.md says that a call can be wrapped and stay accepted. The program flags it again, exits 1 and
calls its line unused, since the line now has `row['bucket_angle']`, with other quotes.

**6. `import *` from a large package takes minutes.** A package's `__init__.py` imports `*` from its
500 modules, and each of those has ten functions and imports `*` from up to five others. 2,000 files
have `from lib import *` and 40 calls each. That takes 102 s, against 4 s when those files import the
functions by name. With 200 modules and 1,000 files, it's 23 s against 2 s.

**7. Two letters count as an abbreviation outside ASCII.** NOTES.md asks for three. For
`def f(угол, сила)`, `f(си, уг)` should pass, as `g(fo, an)` does for `def g(angle, force)`. It's
flagged by 200, with each name said to fit 100%.

### For the owner to decide
These follow README.md or NOTES.md, and could still hurt.
- **Copies can hide a name that fits another parameter 100%.** For `def tip(boom_angle,
  bucket_angle)`, two copies of `tip(bucket_angle, lift)` are flagged. Paste a third and all pass,
  since they vote for `lift` where it stands.
- **A constant times a factor takes the factor's name.** For `def draw(length, scale)`, the right
  call `draw(BOOM_LENGTH * scale, 1)` is flagged by 100, and told to become
  `draw(1, BOOM_LENGTH * scale)`.
- **Capitals lose their name when they're scaled.** For `def tip(x, y, z)`, `tip(p.Y, p.X, 0)` is
  flagged, and `tip(p.Y * 2, p.X * 2, 0)` passes.
- **A build folder turns checks off.** A swap in tests/ of a function in src/linkage.py is flagged
  until a copy appears in build/lib/. Then the run exits 0, and only the count of checked calls
  shows it. An empty `__init__.py` beside a script and the module that it imports does too.
- **An owner's name can outweigh the parameter's own.** For `def write(frame, data)`,
  `write(None, frame.data)` is told to become `write(frame.data, None)`. Rule 5 doesn't cover it,
  because of the `None`.
- **Tuning a conversion's number changes the accept line,** as with `round(bucket_angle, 2)` and
  `round(bucket_angle, 3)`, though README.md says that a number can be tuned.
- **A very long line is slow.** A generated table of 200,000 calls takes 77 s on one line, and 10 s
  with a call on each.

## 2027-01-09, at 4ccd7f1
The code is the same as in the review above, so its bugs stand, and the numbers go on from there. I
read the code, and ran the built program where that review didn't:
- Import cycles, each way of writing `__all__`, part of a package, modules that share a name with
  Python's own, and about 30 small cases of classes, annotations and recursion.
- Keys with punctuation, numbered names, pairs of points, and parameters with defaults.
- Eleven encodings, broken files, expressions up to 20,000 deep, odd options and a full output device.
- A project whose files are named after the parser's own modules, such as ast.py. None was run.
- Python's library, with its files in two orders, and installed packages such as SymPy.
- 20,000 files, 50,000 classes, 600 mixins, 400 arguments and 100,000 accept lines. Each run took
  under 30 s.

Nothing panicked, and I found no new fault in accepting calls. I didn't check README.md's list of
what's proved, as the issue asked me to skip that.

### Bugs, worst first
**8. A swap of `x` and `y` is "mended" by mixing two points.** This is a worse case of bug 2.

    def line(x1, y1, x2, y2): pass
    line(pivot.y, pivot.x, tip.y, tip.x)

The advice should be `line(pivot.x, pivot.y, tip.x, tip.y)`, or should say to check the order by hand.
The program says `line(tip.x, pivot.y, pivot.x, tip.y)`, with no warning. That takes each end's `x`
from the other point, and then passes even at `--margin 1`.

**9. One import from its own package turns off all checks of a class or function.**

    # linkage/__init__.py
    from .core import *
    from .paths import *
    # linkage/core.py
    class Arm:
        def tip(self, boom_angle, bucket_angle): pass
    # linkage/paths.py
    from linkage import Arm
    # dig.py
    from linkage import Arm
    Arm().tip(bucket_angle, boom_angle)

`Arm` only ever means one thing, so by NOTES.md the swap should be flagged. It is, if paths.py says
`from linkage.core import Arm`. As written, the program checks no call and exits 0, even if that
import is under `if TYPE_CHECKING:`.

A variable that's assigned from itself does the same. Let `Link` have `parent: "Link"` and `def
turn(self, boom, stick)`. In `def f(link: Link)`, `link.turn(stick, boom)` is no longer checked once
the function has `link = link.parent`, though `up = link.parent` and `up.turn(stick, boom)` are followed.

**10. A key with a dot or a slash is read as its first word, or not at all.** Columns of logged data
often have such names.

    def lift(boom_angle, boom_length): pass
    lift(row["boom.length"], row["boom.angle"])
    def turn(boom, angle): pass
    turn(link, row["boom.angle"])

The first call should be flagged and the second should pass, as they do with `row["boom angle"]` or
`row.boom.angle`. The program passes the first, even at `--margin 1`. It flags the second by 100, and
advises `turn(row["boom.angle"], link)`. For `def tip(boom_angle, bucket_angle)`, it also passes
`tip(row["arm.bucket_angle"], row["arm.boom_angle"])` and the same with `"arm/bucket/angle"` and
`"arm/boom/angle"`, at any margin.

**11. A right call is checked against the wrong module, when a file isn't loaded.** Let linkage/ have
an empty `__init__.py`, and these:

    # linkage/math.py
    def atan2(x, y): pass
    # linkage/dig.py
    import math
    math.atan2(y, x)

Run `swapspot linkage/dig.py linkage/math.py`, as a hook that's given the changed files would.
linkage/ is a package, so by NOTES.md and in Python this is Python's own `math`, and nothing should be
flagged. Nothing is, if the whole folder is named. The program flags the call by 200 and advises
`math.atan2(x, y)`. README.md warns only that calls may go unchecked on part of a project.

Likewise, in bug 3's second project, make app/linkage.py a plain file that's cut short. The error is
reported, but app/dig.py's right call is then said to reach old/linkage.py, and told to swap.

**12. `__all__` is ignored if it's added to or annotated.**

    # linkage.py
    __all__ = ["reach"]
    __all__ += ["lift"]
    def reach(): pass
    def lift(): pass
    def pow(exponent, base): pass
    # dig.py
    from linkage import *
    pow(base, exponent)

Python calls its builtin, so nothing should be flagged. The program says that the call reaches
linkage.py, and advises `pow(exponent, base)`. So it does with `__all__.append("lift")` or
`__all__: list[str] = []`. It can hide a swap too. If linkage.py has a `clamp` that it doesn't export,
and dig.py also imports `*` from a module with `def clamp(low, high)`, then `clamp(high, low)` is
flagged without the `+=` line, and goes unchecked with it.

**13. An `__init__` that takes `*args` hides a swap in a named tuple or `__new__`.**

    Base = namedtuple("Base", "boom stick")
    class Pose(Base):
        def __init__(self, *args): assert self.boom > 0
    Pose(stick, boom)

Python puts `stick` in the field `boom`, so this should be flagged, as it is without the `__init__`.
The program counts the call as checked, and exits 0. It does the same for a class with `def
__new__(cls, boom, stick)` that has or inherits such an `__init__`.

### For the owner to decide
These follow README.md or NOTES.md, and could still hurt.
- **Skipping a parameter with a default is never caught.** For `def tip(boom_angle, stick_angle=0,
  bucket_angle=0)`, `tip(boom_angle, bucket_angle)` passes at any margin. For `def reach(boom, stick,
  bucket=0)`, `reach(stick, bucket)` is told to become `reach(bucket, stick)`, which passes the bucket
  as the boom, and is then no longer flagged.
- **Counting from 0 gets a right call scrambled.** For `def fk(theta1, theta2, theta3)`,
  `fk(theta0, theta1, theta2)` is flagged by 190, and told to become `fk(theta1, theta2, theta0)`.
- **A prefix and a unit hide a swap.** For `def tip(boom_angle, bucket_angle)`,
  `tip(cmd_bucket_rad, cmd_boom_rad)` gains 52, and so passes by default. A swap of
  `row.get("bucket_angle")` and `row.get("boom_angle")` passes at any margin.
- **A swap that's passed on to another object doesn't fail the build.** In `Arm.tip(self, boom,
  stick)`, `self.follower.tip(stick, boom)` is listed as deliberate if the follower is an `Arm` too.
- **Part of a name can fit the wrong parameter 100%.** Each of these right calls is flagged by 100:
  `viscosity(grade, oil_temp)` for `(oil, temperature)`, `arc(0.5, rad)` for `(radius, angle)`,
  `turn(link, boomangle)` for `(boom, angle)`, and `dup(tmp.copy(), True)` for `(source, copy)`.
- **A stray module stands in for Python's own.** If tools/math.py has `def atan2(x, y)`, the right call
  `math.atan2(y, x)` in app/dig.py is told to swap, though the whole project is named.
- **Some code goes unchecked with exit 0.** A link to a folder is skipped without a word, despite rule
  7. A call from tests/ into src/linkage/core.py isn't checked unless src/linkage/ has an `__init__.py`.
- **An editor's files fail the run.** Emacs's lock `.#a.py` and macOS's `._a.py` each give exit 2,
  since hidden folders are skipped and hidden files aren't.
