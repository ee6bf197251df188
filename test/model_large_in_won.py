#!/usr/bin/env python3
"""Compares the built program with the model, on 16,384 teams with place amounts and awards."""
from model import KNOCKOUT, MAX_WON, check, rng, some_event

rng.seed(1)  # This announces about half of the pool in won, and draws thresholds and a fee.
check(some_event("the open in won", MAX_WON, KNOCKOUT, 10_000, places_in_won=20_000, awards=20_000))
