{
  "pallet": {"width_mm": 1200, "depth_mm": 800},
  "cartons": [
    {"id": "beans", "goods": "food", "x_mm": 0, "y_mm": 0, "z_mm": 0, "width_mm": 400, "depth_mm": 400, "height_mm": 200, "weight_g": 12000, "max_load_g": 90000},
    {"id": "soup", "goods": "food", "x_mm": 0, "y_mm": 400, "z_mm": 0, "width_mm": 400, "depth_mm": 400, "height_mm": 200, "weight_g": 12000, "max_load_g": 90000},
    {"id": "cereal", "goods": "food", "x_mm": 400, "y_mm": 0, "z_mm": 0, "width_mm": 400, "depth_mm": 400, "height_mm": 300, "weight_g": 2500, "max_load_g": 6000},
    {"id": "towels", "goods": "paper", "x_mm": 400, "y_mm": 400, "z_mm": 0, "width_mm": 400, "depth_mm": 400, "height_mm": 300, "weight_g": 1500, "max_load_g": 4000},
    {"id": "bleach", "goods": "cleaning", "x_mm": 900, "y_mm": 200, "z_mm": 0, "width_mm": 300, "depth_mm": 400, "height_mm": 300, "weight_g": 14000, "max_load_g": 40000},
    {"id": "tomatoes", "goods": "food", "x_mm": 400, "y_mm": 0, "z_mm": 300, "width_mm": 400, "depth_mm": 300, "height_mm": 150, "weight_g": 9600, "max_load_g": 80000}
  ]
}
