{
  "ceramics": [
    { "name": "film", "thicknesses_mm": [0.015], "thickness_tolerance_mm": 0, "modulus_gpa": 2.25, "modulus_tolerance_percent": 0, "max_microstrain": 100000, "d31_pm_per_v": 320, "d31_tolerance_percent": 0, "max_field_v_per_mm": 30000 }
  ],
  "shims": [
    { "name": "steel", "thicknesses_mm": [0.035], "thickness_tolerance_mm": 0.026, "modulus_gpa": 200, "modulus_tolerance_percent": 0, "max_microstrain": 100000 }
  ],
  "glue": { "thickness_mm": 0.41, "thickness_tolerance_mm": 0.407, "modulus_gpa": 0.012 },
  "supply": { "max_volts": 300, "step_volts": 10, "tolerance_percent": 0 },
  "cut": { "width_mm": 2.8, "width_tolerance_mm": 0, "length_step_mm": 0.5, "length_tolerance_mm": 0, "overhang_mm": 1, "clamp_mm": 6 },
  "pin": { "diameter_mm": 1.4, "drag_mn": 0, "rest_height_mm": 0.301, "rest_tolerance_mm": 0, "stop_height_mm": 0.75, "stop_tolerance_mm": 0 },
  "finger": { "stiffness_mn_per_mm": 200, "press_mn": 0 },
  "reading": { "min_height_mm": 0.3, "min_holding_force_mn": 0.001 },
  "cell": { "dot_pitch_mm": 2.5, "width_mm": 6.4, "max_depth_mm": 70, "max_height_mm": 1000, "clearance_mm": 0.2 }
}
