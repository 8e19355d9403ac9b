{"name": "Ø12 valve hot|cold", "length_mm": 52.5}
