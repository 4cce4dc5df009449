# Preemption Threshold Finder

Assigns priorities and preemption thresholds to a smart meter's tasks, so that their stacks fit in less memory. So far it only reads the list of tasks.
