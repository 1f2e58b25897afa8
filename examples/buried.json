{
  "pallet": {"width_mm": 400, "depth_mm": 300},
  "cartons": [
    {"id": "beans", "goods": "food", "x_mm": -30, "y_mm": 0, "z_mm": 0, "width_mm": 400, "depth_mm": 300, "height_mm": 200, "weight_g": 12000, "max_load_g": 90000},
    {"id": "rice", "goods": "food", "x_mm": 20, "y_mm": 0, "z_mm": 200, "width_mm": 300, "depth_mm": 300, "height_mm": 150, "weight_g": 5000, "max_load_g": 40000},
    {"id": "bleach", "goods": "cleaning", "x_mm": 20, "y_mm": 0, "z_mm": 350, "width_mm": 300, "depth_mm": 300, "height_mm": 300, "weight_g": 14000, "max_load_g": 40000}
  ]
}
