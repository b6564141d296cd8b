"""The parts of syntax.py, which reads a Python file for syntax.stet."""
