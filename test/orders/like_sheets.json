{
  "cells": 40,
  "spare_percent": 10,
  "kerf_mm": 0.2,
  "edge_mm": 1,
  "ceramics": [
    { "name": "PZT-5H", "thickness_mm": 0.3, "length_mm": 124, "width_mm": 62, "price": 2650.5, "on_hand": 3 },
    { "name": "PZT-5H", "thickness_mm": 0.25, "length_mm": 124, "width_mm": 62, "price": 3300, "on_hand": 8 },
    { "name": "PZT-5H", "thickness_mm": 0.25, "length_mm": 72, "width_mm": 72, "price": 2400, "on_hand": 5 },
    { "name": "PZT-5H", "thickness_mm": 0.25, "length_mm": 62, "width_mm": 124, "price": 3100, "on_hand": 4 }
  ],
  "shims": [
    { "name": "brass", "thickness_mm": 0.15, "length_mm": 300, "width_mm": 150, "price": 180, "on_hand": 0 },
    { "name": "brass", "thickness_mm": 0.2, "length_mm": 300, "width_mm": 150, "price": 210, "on_hand": 1 },
    { "name": "glass-epoxy", "thickness_mm": 0.2, "length_mm": 200, "width_mm": 100, "price": 95, "on_hand": 2 },
    { "name": "glass-epoxy", "thickness_mm": 0.3, "length_mm": 200, "width_mm": 100, "price": 110, "on_hand": 1 },
    { "name": "glass-epoxy", "thickness_mm": 0.3, "length_mm": 200, "width_mm": 100, "price": 110, "on_hand": 2 }
  ]
}
