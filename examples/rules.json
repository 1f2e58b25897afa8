{
  "goods": ["food", "cleaning", "paper"],
  "min_support_percent": 75,
  "max_overhang_mm": 10,
  "max_off_center_mm": 150,
  "max_height_mm": 1800,
  "contact_gap_mm": 3,
  "keep_apart": [{"goods": "cleaning", "from": "food", "min_gap_mm": 100}],
  "never_above": [{"goods": "cleaning", "over": "food"}]
}
