#!/usr/bin/env python3
"""Has all thousand phones of test/slow_phones.py ask while the others download.

That takes up to a minute, and far longer on a slow machine, so the gate doesn't run it.
"""
import os
import sys

sys.dont_write_bytecode = True
sys.path.append(f"{os.path.dirname(__file__)}/../test")
from harness import HOUR, MAX_PASSENGERS, run
from slow_phones import LINK_SPEED, check_slow_crowd

if __name__ == "__main__":
    run([(LINK_SPEED, check_slow_crowd, MAX_PASSENGERS)], time_limit=HOUR)
