{"name": "tee in|out", "length_mm": 40}
