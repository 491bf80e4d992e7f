{
  "note": "Wall bracket",
  "material": "S235",
  "thickness_mm": 3,
  "bends": [
    { "length_mm": 2500, "offset_mm": 0, "punch": "straight", "die": "V24" },
    { "length_mm": 400, "offset_mm": -650, "punch": "gooseneck", "die": "V24" }
  ]
}
