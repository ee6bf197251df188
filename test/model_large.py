#!/usr/bin/env python3
"""Compares the built program with the model, on 16,384 teams with the largest pool."""
from model import KNOCKOUT, MAX_WON, check, rng, some_event

rng.seed(2)  # This draws a threshold and a fee.
check(some_event("the open", MAX_WON, KNOCKOUT, 10_000))
