#!/usr/bin/env python3
"""Checks the costs of a job that keeps starting its own successor, against those of unrelated jobs."""
import random

from files import SIX_HOURS
from jobs import loading_seconds

rng = random.Random(1)
flat = loading_seconds("flat", SIX_HOURS)
assert loading_seconds("chain", SIX_HOURS, generations_back=lambda job: 1) < 3 * flat
assert loading_seconds("vine", SIX_HOURS, generations_back=lambda job: rng.randint(1, 3)) < 3 * flat
