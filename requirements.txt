# The glue needs only Python 3.11's standard library.
