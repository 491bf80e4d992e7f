{
  "machine": {
    "bed_length_mm": 3000,
    "cylinder_spacing_mm": 2600,
    "max_t_per_m": 120,
    "max_left_t": 80,
    "max_right_t": 75,
    "crowning": { "min_mm": 0, "max_mm": 0.8, "mm_per_100_t": 0.6 }
  },
  "factors": { "bottom": 4, "coin": 8, "hem": 0.9 },
  "materials": {
    "S235": { "tensile_mpa": 450 },
    "304": { "tensile_mpa": 700 }
  },
  "punches": {
    "straight": { "max_t_per_m": 150, "methods": ["air", "bottom", "coin"] },
    "gooseneck": { "max_t_per_m": 40 },
    "flat": { "max_t_per_m": 100, "methods": ["hem"] }
  },
  "dies": {
    "V12": { "opening_mm": 12, "max_t_per_m": 60, "methods": ["air", "bottom", "coin"] },
    "V24": { "opening_mm": 24, "max_t_per_m": 100, "methods": ["air", "bottom"] },
    "V50": { "opening_mm": 50, "max_t_per_m": 150 },
    "flat": { "max_t_per_m": 80, "methods": ["hem"] }
  }
}
