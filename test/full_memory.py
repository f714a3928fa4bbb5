#!/usr/bin/env python3
"""Once reports have filled the memory, she can still read and bill a day."""
from harness_memory import DAY, fill_and_bill

fill_and_bill("128M", DAY)
