{"name": "hinge", "length_mm": 75, "parts": [{"name": "pin", "length_mm": 70}]}
