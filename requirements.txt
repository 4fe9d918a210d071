# The older module uses only Python's standard library.
# files: legacy/prize_tables.py
