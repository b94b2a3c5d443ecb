# A taco truck. All numbers are watts.
Generator: continuous 5000, surge 6500

Fridge: running 400, starting 1200, compressor
Freezer: running 500, starting 1500, compressor
Griddle: running 1800, starting 1800, no compressor
Exhaust fan: running 600, starting 1800, no compressor
Blender: running 700, starting 1400, no compressor
Lights: running 150, starting 150, no compressor
