# syntax.py needs only Python's standard library, and its own parts.
# files: src/reader
