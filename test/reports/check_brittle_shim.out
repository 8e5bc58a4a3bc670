FAIL: holding force, shim strain.

Ceramic  0.300 mm PZT-5H, on each face
Shim     0.200 mm brass
Strips   0.820 mm thick with glue, 2.800 mm wide
Length   52.000 mm from clamp to pin, on the shortest
Drive    280 V

Check            Worst  Limit                    Result  Where
dot height       0.611  at least 0.5 mm          ok      dots 1 and 4
holding force     57.2  at least 58.2 mN         FAILS   dots 3, 6, 7 and 8
lowered dot     -0.136  at most 0 mm             ok      dots 1 and 4
ceramic strain   557.7  at most 600 microstrain  ok      dots 1 and 4
shim strain      204.6  at most 195 microstrain  FAILS   dots 1, 2, 3, 4, 5 and 6
field            994.5  at most 1500 V/mm        ok      all dots
voltage          288.4  at most 300 V            ok      all dots
stack depth     66.900  at most 70 mm            ok
stack width      6.000  at most 6.4 mm           ok
stack height    10.552  at most 14 mm            ok

Strips, in mm. A level is from the stack's ceiling down to the strip's top face.
Dot  Pile   Cut to  Clamp to pin  Level   Rise   Drop  Dot height    Holds
1    left   59.000        52.000  0.676  0.476  0.919       0.611  58.7 mN
2    left   61.500        54.500  3.126  0.476  1.008       0.629  58.5 mN
3    left   64.000        57.000  5.665  0.476  1.102       0.647  58.0 mN
7    left   66.500        59.500  8.298  0.476  1.199       0.662  57.2 mN
4    right  59.000        52.000  0.676  0.476  0.919       0.611  58.7 mN
5    right  61.500        54.500  3.126  0.476  1.008       0.629  58.5 mN
6    right  64.000        57.000  5.665  0.476  1.102       0.647  58.0 mN
8    right  66.500        59.500  8.298  0.476  1.199       0.662  57.2 mN

From the side, not to scale: ### clamp, === strip, | pin, o dot.
                       1,4   2,5   3,6   7,8
------------------------o-----o-----o-----o-----
###=====================|=    |     |     |   59.000 mm
###===========================|=    |     |   61.500 mm
###=================================|=    |   64.000 mm
###=======================================|=  66.500 mm

Tolerance case       Weakest  Most strained
strips of       dots 7 and 8   dots 1 and 4
upper ceramic          0.310          0.310  mm
upper glue             0.005          0.015  mm
shim                   0.195          0.205  mm
lower glue             0.005          0.005  mm
lower ceramic          0.290          0.290  mm
width                  2.800          2.800  mm
clamp to pin          59.700         51.800  mm
upper modulus         58.900         65.100  GPa
shim modulus          99.750         99.750  GPa
lower modulus         58.900         58.900  GPa
d31                  288.000        352.000  pm/V
drive                271.600        288.400  V
rest height            0.300          0.400  mm
end stop               0.750          0.750  mm
