Of the designs that pass and can be cut, this has the least cost.
PASS: meets every limit in all 16,384 tolerance cases.

Ceramic  0.250 mm PZT-5H, on each face
Shim     0.300 mm glass-epoxy
Strips   0.820 mm thick with glue, 2.800 mm wide
Length   46.500 mm from clamp to pin, on the shortest
Drive    240 V

Check            Worst  Limit                     Result  Where
dot height       0.548  at least 0.5 mm           ok      dots 1 and 4
holding force     50.2  at least 50 mN            ok      dots 1 and 4
lowered dot     -0.014  at most 0 mm              ok      dots 1 and 4
ceramic strain   597.6  at most 600 microstrain   ok      dots 1 and 4
shim strain      308.8  at most 3000 microstrain  ok      dots 1 and 4
field           1030.0  at most 1500 V/mm         ok      all dots
voltage          247.2  at most 300 V             ok      all dots
stack depth     61.400  at most 70 mm             ok
stack width      6.100  at most 6.4 mm            ok
stack height     9.997  at most 14 mm             ok

Strips, in mm. A level is from the stack's ceiling down to the strip's top face.
Dot  Pile   Cut to  Clamp to pin  Level   Rise   Drop  Dot height    Holds
1    left   53.500        46.500  0.708  0.508  0.746       0.548  50.2 mN
2    left   56.000        49.000  3.032  0.508  0.827       0.565  51.2 mN
3    left   58.500        51.500  5.437  0.508  0.912       0.580  51.5 mN
7    left   61.000        54.000  7.926  0.507  1.001       0.592  51.4 mN
4    right  53.500        46.500  0.708  0.508  0.746       0.548  50.2 mN
5    right  56.000        49.000  3.032  0.508  0.827       0.565  51.2 mN
6    right  58.500        51.500  5.437  0.508  0.912       0.580  51.5 mN
8    right  61.000        54.000  7.926  0.507  1.001       0.592  51.4 mN

From the side, not to scale: ### clamp, === strip, | pin, o dot.
                       1,4   2,5   3,6   7,8
------------------------o-----o-----o-----o-----
###=====================|=    |     |     |   53.500 mm
###===========================|=    |     |   56.000 mm
###=================================|=    |   58.500 mm
###=======================================|=  61.000 mm

Tolerance case       Weakest  Most strained
strips of       dots 1 and 4   dots 1 and 4
upper ceramic          0.260          0.240  mm
upper glue             0.005          0.015  mm
shim                   0.280          0.320  mm
lower glue             0.005          0.015  mm
lower ceramic          0.240          0.260  mm
width                  2.750          2.750  mm
clamp to pin          46.300         46.300  mm
upper modulus         58.900         58.900  GPa
shim modulus          19.800         24.200  GPa
lower modulus         58.900         65.100  GPa
d31                  288.000        352.000  pm/V
drive                232.800        247.200  V
rest height            0.300          0.400  mm
end stop               0.720          0.720  mm

Order: cells 40, strips of each length 88
Ceramic: 0.250 mm PZT-5H, sheet 62.000 x 124.000 mm
  sheets 19, lanes per sheet 19, across
  lanes 1-176: 1 x 61.000, 1 x 58.500
  lanes 177-264: 2 x 56.000
  lanes 265-352: 2 x 53.500
  buy 7 at 3100.00: 21700.00
Shim: 0.300 mm glass-epoxy, sheet 200.000 x 100.000 mm
  sheets 4, lanes per sheet 32, along
  lanes 1-29: 3 x 61.000
  lane 30: 1 x 61.000, 2 x 58.500
  lanes 31-58: 3 x 58.500
  lane 59: 2 x 58.500, 1 x 56.000
  lanes 60-88: 3 x 56.000
  lanes 89-117: 3 x 53.500
  lane 118: 1 x 53.500
  buy 1 at 110.00: 110.00
Total: 21810.00, or 545.25 a cell
