# Interpreter Handover Planner

Outlines a meeting that two sign language interpreters take turns to interpret.

    stet build -o tmp/handover
    tmp/handover example
