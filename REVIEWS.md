# Reviews

## 2027-01-09, at 8eed694
I read the code and the claims, and ran the built program on these:
- Scaled values inside conversions, subscripts and `await`, with their accept lines.
- Names that repeat a word, differ only in case or aren't ASCII; ties; copied mistakes; recursion.
- Linked files and folders, a pipe, odd file names, a project with a copy of itself inside, and
  `--list` piped into `--accept`.
- 1,983 drawn calls in f-strings, with byte-order marks and each kind of line ending. All were
  quoted and placed rightly.
- A 17 MB file, 200,000 calls on one line, 250 parameters, and projects of 2,501 files.

Nothing panicked, and I found no fault in seeing a name through constants.

### Bugs, worst first
**1. Names that differ only in a repeated word, or in case, are taken for the same name.**

    def torque(theta_dot, theta_dot_dot, load): pass
    torque(load, theta_dot, theta_dot_dot)

Each argument has exactly one parameter's name, so the advice should be
`torque(theta_dot, theta_dot_dot, load)`. The program says `torque(theta_dot_dot, theta_dot, load)`,
with no `check by hand`, which passes the acceleration as the speed. That call then passes with
exit 0, even at `--margin 1`, and should be flagged. Likewise for `def area(D_rod, d_rod, load)`,
`area(load, D_rod, d_rod)` is told to become `area(d_rod, D_rod, load)`. The owner had the same harm
mended for `link` and `link_bar` (the ticket in 667cc3e).

**2. A guess between arguments that have names is given as if it were known.**

    def tip(boom_angle, stick_angle, bucket_angle): pass
    tip(bucket_angle, angles[0], angles[1])

Nothing says which of the `angles` goes where, so the finding should say to check them by hand, as
it does for `q[0]` and `q[1]`. The program says `tip(angles[1], angles[0], bucket_angle)` with no
warning, and following that puts in a swap that names can't show. For `def force(low, high, load)`,
it likewise reverses the pair in `force(load, rod * 0.8, rod * 1.2)` and in
`force(load, shoulder, elbow)`. README.md promises the line only for uninformative names, and doesn't
give this limit. The owner called such a guess a fault in the ticket in 667cc3e.

**3. An import of a linked file is missed, or is checked against another file's function.**
In a folder with `ln -s linkage_v2.py linkage.py`:

    # linkage_v2.py
    def tip(boom_angle, bucket_angle): pass
    # dig.py
    from linkage import tip
    tip(bucket_angle, boom_angle)

The swap should be flagged, as it is when linkage.py is a copy. The program says `Checked 0 of 1
call` and exits 0, even if it's given `dig.py linkage.py`.

Now let app/linkage.py link to ../shared/linkage_v2.py, let app/dig.py have the right call,
`tip(boom_angle, bucket_angle)`, and let old/linkage.py have `def tip(bucket_angle, boom_angle)`.
Python imports app/linkage.py, which is also NOTES.md's "nearest such module", so nothing should be
flagged. The program says that the call reaches old/linkage.py, and advises swapping it.

**4. A class's function that has no `self` has its first argument ignored.**

    class Geometry:
        def tip(boom_angle, bucket_angle): pass
        def reach(boom, stick, bucket): pass
    Geometry.tip(bucket_angle, boom_angle)
    Geometry.reach(stick, bucket, boom)

These are valid calls, and neither passes an instance. The first should be flagged, and the second
should become `reach(boom, stick, bucket)`. The program counts both as checked, passes the first,
and advises `reach(stick, boom, bucket)`, which is still swapped.

**5. Wrapping an accepted call can fail the build.** For `def tip(boom_angle, bucket_angle)`, list and
accept `tip(float(row["bucket_angle"]), boom_angle)`, and then break the line after `float(`.
README.md says that a call can be wrapped and stay accepted. The program flags it again, exits 1 and
calls its line unused, since the line now has `row['bucket_angle']`, with other quotes.

**6. `import *` from a large package takes minutes.** A package's `__init__.py` imports `*` from its
500 modules, and each of those has ten functions and imports `*` from up to five others. 2,000 files
have `from lib import *` and 40 calls each. That takes 102 s, against 4 s when those files import the
functions by name. With 200 modules and 1,000 files, it's 23 s against 2 s.

**7. Two letters count as an abbreviation outside ASCII.** NOTES.md asks for three. For
`def f(угол, сила)`, `f(си, уг)` should pass, as `g(fo, an)` does for `def g(angle, force)`. It's
flagged by 200, with each name said to fit 100%.

### For the owner to decide
These follow README.md or NOTES.md, and could still hurt.
- **Copies can hide a name that fits another parameter 100%.** For `def tip(boom_angle,
  bucket_angle)`, two copies of `tip(bucket_angle, lift)` are flagged. Paste a third and all pass,
  since they vote for `lift` where it stands.
- **A constant times a factor takes the factor's name.** For `def draw(length, scale)`, the right
  call `draw(BOOM_LENGTH * scale, 1)` is flagged by 100, and told to become
  `draw(1, BOOM_LENGTH * scale)`.
- **Capitals lose their name when they're scaled.** For `def tip(x, y, z)`, `tip(p.Y, p.X, 0)` is
  flagged, and `tip(p.Y * 2, p.X * 2, 0)` passes.
- **A build folder turns checks off.** A swap in tests/ of a function in src/linkage.py is flagged
  until a copy appears in build/lib/. Then the run exits 0, and only the count of checked calls
  shows it. An empty `__init__.py` beside a script and the module that it imports does too.
- **An owner's name can outweigh the parameter's own.** For `def write(frame, data)`,
  `write(None, frame.data)` is told to become `write(frame.data, None)`. Rule 5 doesn't cover it,
  because of the `None`.
- **Tuning a conversion's number changes the accept line,** as with `round(bucket_angle, 2)` and
  `round(bucket_angle, 3)`, though README.md says that a number can be tuned.
- **A very long line is slow.** A generated table of 200,000 calls takes 77 s on one line, and 10 s
  with a call on each.
