"""The Python side of tokenizer.stet. The source is only read, and never run."""
import ast
import io
import sys
import tokenize
import warnings

from stet import Compiled, CompileError, Kind, Position, Problem, RawToken, Scan

if sys.version_info[:2] != (3, 11):
    raise RuntimeError("Python 3.11 is needed, since later versions split f-strings differently")

warnings.simplefilter("ignore")  # Compiling would print one for `a is 1`, with no file's name.

KINDS = {
    tokenize.NAME: Kind.word,
    tokenize.NUMBER: Kind.number,
    tokenize.STRING: Kind.string,
    tokenize.OP: Kind.operator,
    tokenize.COMMENT: Kind.comment,
    tokenize.NEWLINE: Kind.line_end,
    tokenize.NL: Kind.layout,
    tokenize.INDENT: Kind.layout,
    tokenize.DEDENT: Kind.layout,
    tokenize.ENDMARKER: Kind.layout,
    tokenize.ERRORTOKEN: Kind.stray,
}


def scan(source):
    tokens = []
    try:
        for token in tokenize.generate_tokens(io.StringIO(source).readline):
            start, end = Position(*token.start), Position(*token.end)
            tokens.append(RawToken(KINDS[token.type], token.string, start, end))
    except IndentationError as error:
        return Scan(tokens, Problem.bad_dedent(error.lineno))
    except tokenize.TokenError as error:
        message, (row, _) = error.args
        if "string" in message:
            return Scan(tokens, Problem.unfinished_string(row))
        return Scan(tokens, Problem.unfinished_statement)
    return Scan(tokens, None)


def try_compiling(source):
    if "\0" in source:  # Python doesn't say where this is.
        return invalid(source.count("\n", 0, source.index("\0")) + 1, "it has a null byte")
    try:
        compile(source, "<solution>", "exec")
        docstring = ast.get_docstring(ast.parse(source)) or ""
    except SyntaxError as error:
        return invalid(error.lineno, error.msg)
    except (MemoryError, RecursionError):
        return invalid(1, "the file is nested too deeply")

    # An escape can spell a lone surrogate, which isn't UTF-8.
    return Compiled.valid(docstring.rstrip().encode(errors="replace").decode())


def invalid(row, message):
    return Compiled.invalid(CompileError(row, message))
