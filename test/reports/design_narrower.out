Of the designs that pass and can be cut, this has the least cost.
PASS: meets every limit in all 16,384 tolerance cases.

Ceramic  0.300 mm PZT-5H, on each face
Shim     0.300 mm glass-epoxy
Strips   0.920 mm thick with glue, 2.200 mm wide
Length   49.000 mm from clamp to pin, on the shortest
Drive    290 V

Check            Worst  Limit                     Result  Where
dot height       0.551  at least 0.5 mm           ok      dots 1 and 4
holding force     50.0  at least 50 mN            ok      dots 1 and 4
lowered dot     -0.028  at most 0 mm              ok      dots 1 and 4
ceramic strain   596.6  at most 600 microstrain   ok      dots 1 and 4
shim strain      300.6  at most 3000 microstrain  ok      dots 1 and 4
field           1030.0  at most 1500 V/mm         ok      all dots
voltage          298.7  at most 300 V             ok      all dots
stack depth     63.900  at most 70 mm             ok
stack width      4.900  at most 6.4 mm            ok
stack height    10.372  at most 14 mm             ok

Strips, in mm. A level is from the stack's ceiling down to the strip's top face.
Dot  Pile   Cut to  Clamp to pin  Level   Rise   Drop  Dot height    Holds
1    left   56.000        49.000  0.707  0.507  0.747       0.551  50.0 mN
2    left   58.500        51.500  3.131  0.507  0.824       0.567  50.8 mN
3    left   61.000        54.000  5.631  0.506  0.905       0.579  51.1 mN
7    left   63.500        56.500  8.212  0.506  0.990       0.590  51.0 mN
4    right  56.000        49.000  0.707  0.507  0.747       0.551  50.0 mN
5    right  58.500        51.500  3.131  0.507  0.824       0.567  50.8 mN
6    right  61.000        54.000  5.631  0.506  0.905       0.579  51.1 mN
8    right  63.500        56.500  8.212  0.506  0.990       0.590  51.0 mN

From the side, not to scale: ### clamp, === strip, | pin, o dot.
                       1,4   2,5   3,6   7,8
------------------------o-----o-----o-----o-----
###=====================|=    |     |     |   56.000 mm
###===========================|=    |     |   58.500 mm
###=================================|=    |   61.000 mm
###=======================================|=  63.500 mm

Tolerance case       Weakest  Most strained
strips of       dots 1 and 4   dots 1 and 4
upper ceramic          0.310          0.290  mm
upper glue             0.005          0.015  mm
shim                   0.280          0.320  mm
lower glue             0.005          0.015  mm
lower ceramic          0.290          0.310  mm
width                  2.150          2.150  mm
clamp to pin          48.800         48.800  mm
upper modulus         58.900         58.900  GPa
shim modulus          19.800         24.200  GPa
lower modulus         58.900         65.100  GPa
d31                  288.000        352.000  pm/V
drive                281.300        298.700  V
rest height            0.300          0.400  mm
end stop               0.720          0.720  mm

Order: cells 40, strips of each length 88
Ceramic: 0.300 mm PZT-5H, sheet 124.000 x 62.000 mm
  sheets 15, lanes per sheet 24, along
  lanes 1-176: 1 x 63.500, 1 x 56.000
  lanes 177-352: 1 x 61.000, 1 x 58.500
  buy 15 at 2650.50: 39757.50
Shim: 0.300 mm glass-epoxy, sheet 200.000 x 100.000 mm
  sheets 3, lanes per sheet 40, along
  lanes 1-29: 3 x 63.500
  lane 30: 1 x 63.500, 2 x 61.000
  lanes 31-58: 3 x 61.000
  lane 59: 2 x 61.000, 1 x 58.500
  lanes 60-88: 3 x 58.500
  lanes 89-117: 3 x 56.000
  lane 118: 1 x 56.000
  buy 3 at 110.00: 330.00
Total: 40087.50, or 1002.19 a cell
