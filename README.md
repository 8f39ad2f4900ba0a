# overcopy

Copies a file between two simulated block devices.
