"""Turns the syntax tree of a function into chains of conditions."""
