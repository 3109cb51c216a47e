# Installation

1. Turn off the power.
2. Read the Safety Manual.

WARNING
Do not exceed 5 kg, as the Safety Manual says.
Keep your hands out.

14  BFP-A3653-C
