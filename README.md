# Linked Notes Across Devices

A TCP server that keeps a researcher's notes in step across devices. SPEC.md describes it.
