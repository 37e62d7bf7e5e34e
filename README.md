# Tunnel Kiln Feeder

A worker that loads arriving pots onto a train of kiln cars, and times each push. SPEC.md has the brief.
