{"name": "pump", "length_mm": 210, "parts": [{"name": "seal", "length_mm": 3, "supplier": "Sealtite"}]}
