Order: cells 3, strips of each length 7
Ceramic: 0.300 mm PZT-5H, sheet 30.850 x 67.700 mm
  sheets 6, lanes per sheet 10, across
  lanes 1-14: 1 x 66.500
  lanes 15-28: 1 x 64.000
  lanes 29-42: 1 x 61.500
  lanes 43-56: 1 x 59.000
  buy 2 at 100.03: 200.06
Shim: 0.200 mm brass, sheet 127.050 x 127.050 mm
  sheets 1, lanes per sheet 42, along
  lanes 1-7: 1 x 66.500, 1 x 59.000
  lanes 8-14: 1 x 64.000, 1 x 61.500
  buy 0 at 40.00: 0.00
Total: 200.06, or 66.69 a cell
