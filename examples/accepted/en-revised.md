# Wiring

The cable is AWG 14 or larger.

Tighten the bolts to 12.5 N·m.
