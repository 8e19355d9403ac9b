{"name": "washer", "length_mm": 2}
