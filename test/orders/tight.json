{
  "cells": 3,
  "spare_percent": 1,
  "kerf_mm": 0.15,
  "edge_mm": 0.5,
  "ceramics": [
    { "name": "PZT-5H", "thickness_mm": 0.3, "length_mm": 30.85, "width_mm": 67.7, "price": 100.03, "on_hand": 2 },
    { "name": "PZT-5H", "thickness_mm": 0.3, "length_mm": 67.7, "width_mm": 30.85, "price": 100.03, "on_hand": 2 }
  ],
  "shims": [
    { "name": "brass", "thickness_mm": 0.2, "length_mm": 127.05, "width_mm": 127.05, "price": 40, "on_hand": 5 }
  ]
}
