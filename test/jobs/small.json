{
  "ceramics": [
    { "name": "PZT-5H", "thicknesses_mm": [0.25, 0.3], "thickness_tolerance_mm": 0.01, "modulus_gpa": 62, "modulus_tolerance_percent": 5, "max_microstrain": 600, "d31_pm_per_v": 320, "d31_tolerance_percent": 10, "max_field_v_per_mm": 1500 }
  ],
  "shims": [
    { "name": "brass", "thicknesses_mm": [0.15, 0.2], "thickness_tolerance_mm": 0.005, "modulus_gpa": 105, "modulus_tolerance_percent": 5, "max_microstrain": 1200 },
    { "name": "glass-epoxy", "thicknesses_mm": [0.2, 0.3], "thickness_tolerance_mm": 0.02, "modulus_gpa": 22, "modulus_tolerance_percent": 10, "max_microstrain": 3000 }
  ],
  "glue": { "thickness_mm": 0.01, "thickness_tolerance_mm": 0.005, "modulus_gpa": 3 },
  "supply": { "max_volts": 300, "step_volts": 10, "tolerance_percent": 3 },
  "cut": { "width_mm": 2.8, "width_tolerance_mm": 0.05, "length_step_mm": 0.5, "length_tolerance_mm": 0.2, "overhang_mm": 1, "clamp_mm": 6 },
  "pin": { "diameter_mm": 1.4, "drag_mn": 3, "rest_height_mm": 0.35, "rest_tolerance_mm": 0.05, "stop_height_mm": 0.75, "stop_tolerance_mm": 0.03 },
  "finger": { "stiffness_mn_per_mm": 200, "press_mn": 40 },
  "reading": { "min_height_mm": 0.5, "min_holding_force_mn": 50 },
  "cell": { "dot_pitch_mm": 2.5, "width_mm": 6.4, "max_depth_mm": 70, "max_height_mm": 14, "clearance_mm": 0.2 }
}
