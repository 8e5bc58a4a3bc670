FAIL: dot height, holding force, lowered dot.

Ceramic  0.300 mm PZT-5H, on each face
Shim     0.200 mm brass
Strips   0.820 mm thick with glue, 2.800 mm wide
Length   52.000 mm from clamp to pin, on the shortest
Drive    200 V

Check            Worst  Limit                     Result  Where
dot height       0.435  at least 0.5 mm           FAILS   all dots
holding force     31.1  at least 50 mN            FAILS   all dots
lowered dot      0.017  at most 0 mm              FAILS   dots 1 and 4
ceramic strain   452.5  at most 600 microstrain   ok      dots 1 and 4
shim strain      161.9  at most 1200 microstrain  ok      dots 1 and 4
field            710.4  at most 1500 V/mm         ok      all dots
voltage          206.0  at most 300 V             ok      all dots
stack depth     66.900  at most 70 mm             ok
stack width      6.100  at most 6.4 mm            ok
stack height     9.487  at most 14 mm             ok

Strips, in mm. A level is from the stack's ceiling down to the strip's top face.
Dot  Pile   Cut to  Clamp to pin  Level   Rise   Drop  Dot height    Holds
1    left   59.000        52.000  0.704  0.504  0.663       0.445  31.1 mN
2    left   61.500        54.500  2.926  0.504  0.728       0.444  32.4 mN
3    left   64.000        57.000  5.213  0.504  0.795       0.441  33.1 mN
7    left   66.500        59.500  7.566  0.503  0.866       0.435  33.5 mN
4    right  59.000        52.000  0.704  0.504  0.663       0.445  31.1 mN
5    right  61.500        54.500  2.926  0.504  0.728       0.444  32.4 mN
6    right  64.000        57.000  5.213  0.504  0.795       0.441  33.1 mN
8    right  66.500        59.500  7.566  0.503  0.866       0.435  33.5 mN

From the side, not to scale: ### clamp, === strip, | pin, o dot.
                       1,4   2,5   3,6   7,8
------------------------o-----o-----o-----o-----
###=====================|=    |     |     |   59.000 mm
###===========================|=    |     |   61.500 mm
###=================================|=    |   64.000 mm
###=======================================|=  66.500 mm

Tolerance case       Weakest  Most strained
strips of       dots 1 and 4   dots 1 and 4
upper ceramic          0.310          0.290  mm
upper glue             0.005          0.015  mm
shim                   0.195          0.205  mm
lower glue             0.015          0.015  mm
lower ceramic          0.310          0.310  mm
width                  2.750          2.750  mm
clamp to pin          51.800         51.800  mm
upper modulus         58.900         58.900  GPa
shim modulus         110.250        110.250  GPa
lower modulus         58.900         65.100  GPa
d31                  288.000        352.000  pm/V
drive                194.000        206.000  V
rest height            0.300          0.400  mm
end stop               0.720          0.720  mm
