# The glue uses Python's standard library alone.
# files: src/mime_text.py
