{"name": "shim", "length_mm": 0.25}
