Order: cells 40, strips of each length 88
Ceramic: 0.300 mm PZT-5H, sheet 72.000 x 72.000 mm
  sheets 31, lanes per sheet 23, along
  lanes 1-176: 1 x 66.500
  lanes 177-352: 1 x 64.000
  lanes 353-528: 1 x 61.500
  lanes 529-704: 1 x 59.000
  buy 31 at 1900.00: 58900.00
Shim: 0.200 mm brass, sheet 300.000 x 150.000 mm
  sheets 2, lanes per sheet 48, along
  lanes 1-22: 4 x 66.500
  lanes 23-44: 4 x 64.000
  lanes 45-66: 4 x 61.500
  lanes 67-83: 5 x 59.000
  lane 84: 3 x 59.000
  buy 1 at 210.00: 210.00
Total: 59110.00, or 1477.75 a cell
