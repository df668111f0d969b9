#!/usr/bin/env python3
"""Runs browser/cases.js against src/live.js in Duktape, a small JavaScript engine."""
import ctypes
import ctypes.util
import json
import os
import sys
from pathlib import Path

# DUK_COMPILE_EVAL, _SAFE, _NOSOURCE and _NOFILENAME, from duktape.h
SAFE_EVAL = 1 << 3 | 1 << 7 | 1 << 9 | 1 << 11

library = ctypes.util.find_library("duktape")
if library is None:
    Path(os.environ["SKIP_FILE"]).write_text("libduktape isn't installed")
    sys.exit(0)

duk = ctypes.CDLL(library)
duk.duk_create_heap.restype = ctypes.c_void_p
duk.duk_safe_to_lstring.restype = ctypes.c_char_p
heap = ctypes.c_void_p(duk.duk_create_heap(None, None, None, None, None))

here = Path(__file__).resolve().parent
script = (here / "../src/live.js").read_text("utf-8")
tests = [(here / "browser" / name).read_text("utf-8") for name in ["tab.js", "cases.js"]]
for source in [f"var script = {json.dumps(script)};", *tests]:
    code = source.encode()
    if duk.duk_eval_raw(heap, code, ctypes.c_size_t(len(code)), SAFE_EVAL) != 0:
        sys.exit(duk.duk_safe_to_lstring(heap, -1, None).decode())
