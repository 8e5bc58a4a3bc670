Of the designs that pass and can be cut, this has the least ceramic.
PASS: meets every limit in all 16,384 tolerance cases.

Ceramic  0.300 mm PZT-5H, on each face
Shim     0.200 mm glass-epoxy
Strips   0.820 mm thick with glue, 2.800 mm wide
Length   45.000 mm from clamp to pin, on the shortest
Drive    280 V

Check            Worst  Limit                     Result  Where
dot height       0.559  at least 0.5 mm           ok      dots 1 and 4
holding force     54.0  at least 50 mN            ok      dots 1 and 4
lowered dot     -0.004  at most 0 mm              ok      dots 1 and 4
ceramic strain   597.1  at most 600 microstrain   ok      dots 1 and 4
shim strain      280.2  at most 3000 microstrain  ok      dots 1 and 4
field            994.5  at most 1500 V/mm         ok      all dots
voltage          288.4  at most 300 V             ok      all dots
stack depth     59.900  at most 70 mm             ok
stack width      6.100  at most 6.4 mm            ok
stack height     9.872  at most 14 mm             ok

Strips, in mm. A level is from the stack's ceiling down to the strip's top face.
Dot  Pile   Cut to  Clamp to pin  Level   Rise   Drop  Dot height    Holds
1    left   52.000        45.000  0.709  0.509  0.715       0.559  54.0 mN
2    left   54.500        47.500  3.002  0.508  0.795       0.579  55.2 mN
3    left   57.000        50.000  5.375  0.508  0.880       0.598  55.8 mN
7    left   59.500        52.500  7.833  0.508  0.969       0.614  55.8 mN
4    right  52.000        45.000  0.709  0.509  0.715       0.559  54.0 mN
5    right  54.500        47.500  3.002  0.508  0.795       0.579  55.2 mN
6    right  57.000        50.000  5.375  0.508  0.880       0.598  55.8 mN
8    right  59.500        52.500  7.833  0.508  0.969       0.614  55.8 mN

From the side, not to scale: ### clamp, === strip, | pin, o dot.
                       1,4   2,5   3,6   7,8
------------------------o-----o-----o-----o-----
###=====================|=    |     |     |   52.000 mm
###===========================|=    |     |   54.500 mm
###=================================|=    |   57.000 mm
###=======================================|=  59.500 mm

Tolerance case       Weakest  Most strained
strips of       dots 1 and 4   dots 1 and 4
upper ceramic          0.310          0.290  mm
upper glue             0.005          0.015  mm
shim                   0.180          0.220  mm
lower glue             0.005          0.015  mm
lower ceramic          0.290          0.310  mm
width                  2.750          2.850  mm
clamp to pin          44.800         44.800  mm
upper modulus         58.900         58.900  GPa
shim modulus          19.800         24.200  GPa
lower modulus         58.900         65.100  GPa
d31                  288.000        352.000  pm/V
drive                271.600        288.400  V
rest height            0.300          0.400  mm
end stop               0.720          0.720  mm

Order: cells 40, strips of each length 88
Ceramic: 0.300 mm PZT-5H, sheet 72.000 x 72.000 mm
  sheets 31, lanes per sheet 23, along
  lanes 1-176: 1 x 59.500
  lanes 177-352: 1 x 57.000
  lanes 353-528: 1 x 54.500
  lanes 529-704: 1 x 52.000
  buy 31 at 1900.00: 58900.00
Shim: 0.200 mm glass-epoxy, sheet 200.000 x 100.000 mm
  sheets 4, lanes per sheet 32, along
  lanes 1-29: 3 x 59.500
  lane 30: 1 x 59.500, 2 x 57.000
  lanes 31-58: 3 x 57.000
  lane 59: 2 x 57.000, 1 x 54.500
  lanes 60-88: 3 x 54.500
  lanes 89-117: 3 x 52.000
  lane 118: 1 x 52.000
  buy 4 at 95.00: 380.00
Total: 59280.00, or 1482.00 a cell
