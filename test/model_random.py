#!/usr/bin/env python3
"""Compares the built program with the model, on 600 small tournaments."""
from model import check, rng, some_event, some_won

for number in range(300):
    ties = [rng.randint(1, 4) for _ in range(rng.randrange(5))]
    check(some_event(f"event {number}", some_won(), ties, rng.randint(1, 8)))

for number in range(300):
    ties = [rng.randint(1, 4) for _ in range(rng.randrange(5))]
    in_won = {"places_in_won": rng.randrange(9), "awards": rng.randrange(5)}
    check(some_event(f"event {number} in won", some_won(), ties, rng.randint(1, 8), **in_won))
