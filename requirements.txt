# The glue uses Python's standard library alone.
