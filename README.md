# Feeder Balance Reconciler
Checks a day of interval meter readings for losses on each feeder, as SPEC.md describes.
