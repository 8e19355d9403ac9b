{"name": "spring", "length_mm": 18, "supplier": "Coilco"}
