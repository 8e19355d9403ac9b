{"name": "Müller screw", "length_mm": 30}
