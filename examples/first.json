{
  "pallet": {"width_mm": 800, "depth_mm": 400},
  "cartons": [
    {"id": "cereal", "goods": "food", "x_mm": 0, "y_mm": 0, "z_mm": 0,
     "width_mm": 400, "depth_mm": 400, "height_mm": 300, "weight_g": 2500, "max_load_g": 6000},
    {"id": "beans", "goods": "food", "x_mm": 400, "y_mm": 0, "z_mm": 0,
     "width_mm": 400, "depth_mm": 400, "height_mm": 200, "weight_g": 9000, "max_load_g": 90000},
    {"id": "soup", "goods": "food", "x_mm": 0, "y_mm": 0, "z_mm": 300,
     "width_mm": 400, "depth_mm": 400, "height_mm": 150, "weight_g": 8000, "max_load_g": 80000}
  ]
}
