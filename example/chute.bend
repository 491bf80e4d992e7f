{
  "material": "304",
  "thickness_mm": 4,
  "bends": [
    { "length_mm": 600, "offset_mm": 0, "punch": "gooseneck", "die": "V12" },
    { "length_mm": 600, "offset_mm": 0, "punch": "straight", "die": "V50" },
    { "length_mm": 1400, "offset_mm": 800, "punch": "straight", "die": "V24" }
  ]
}
