# RX-200 Maintenance Manual

Third edition, April 1, 2026

## 1. Safety

This machine is a six-axis industrial robot. It conforms to ISO 10218-1. Read this manual
thoroughly before you begin.

> **DANGER:** Do not open the door of the RC-7 controller while the power is on. Parts inside
> carry 200 VAC.

> **WARNING:** Wait at least 5 minutes after turning off the power.

> **NOTICE:** The motors can exceed 176°F just after operation.

## 2. Specifications

The maximum payload is 10 kg. Use the robot at an ambient temperature of 0 to 45°C and a humidity
of 85% or less. During teaching, the speed is limited to 0.25 m/s.

| Axis | Range of motion | Max. speed (°/s) |
|---|---|---|
| J1 | -170° to +170° | 250 |
| J2 | -100° to +135° | 220 |

## 3. Replacing the reducer

Replace the reducer every 12,000 hours or every 36 months.

1. Reduce the air pressure to 500 kPa or more.
2. Unplug connector CN3.
3. Remove the four M6 x 20 hex socket bolts. Then take off the cover.
4. Install the new GR-40E reducer.
5. Tighten the bolts to 15.2 N·m.
