{
  "cells": 40,
  "spare_percent": 10,
  "kerf_mm": 0.2,
  "edge_mm": 1,
  "ceramics": [
    { "name": "PZT-5H", "thickness_mm": 0.25, "length_mm": 63, "width_mm": 40, "price": 1200, "on_hand": 0 },
    { "name": "PZT-5H", "thickness_mm": 0.3, "length_mm": 72, "width_mm": 72, "price": 1900, "on_hand": 0 }
  ],
  "shims": [
    { "name": "brass", "thickness_mm": 0.15, "length_mm": 300, "width_mm": 150, "price": 180, "on_hand": 0 },
    { "name": "brass", "thickness_mm": 0.2, "length_mm": 300, "width_mm": 150, "price": 210, "on_hand": 1 },
    { "name": "glass-epoxy", "thickness_mm": 0.2, "length_mm": 200, "width_mm": 100, "price": 95, "on_hand": 0 },
    { "name": "glass-epoxy", "thickness_mm": 0.3, "length_mm": 200, "width_mm": 100, "price": 110, "on_hand": 0 }
  ]
}
