#!/usr/bin/env python3
"""Two stand-in encoders for README.md's example. The primary stalls after 5 s, and both exit after 20 s."""
import pathlib
import sys
import time

sys.path.insert(0, str(pathlib.Path(__file__).resolve().parent.parent / "test"))
from rig import Encoder

primary = Encoder("primary", seconds=2, port=8101)
backup = Encoder("backup", seconds=2, port=8102)
time.sleep(5)
primary.stop_at = primary.now()
time.sleep(15)
