FAIL: lowered dot, ceramic strain.

Ceramic  0.250 mm PZT-5H, on each face
Shim     0.300 mm glass-epoxy
Strips   0.820 mm thick with glue, 2.800 mm wide
Length   46.500 mm from clamp to pin, on the shortest
Drive    240 V

Check            Worst  Limit                     Result  Where
dot height       0.720  at least 0.5 mm           ok      all dots
holding force     90.0  at least 50 mN            ok      dots 7 and 8
lowered dot      0.306  at most 0 mm              FAILS   all dots
ceramic strain   794.9  at most 600 microstrain   FAILS   all dots
shim strain      394.1  at most 3000 microstrain  ok      dots 1 and 4
field           1030.0  at most 1500 V/mm         ok      all dots
voltage          247.2  at most 300 V             ok      all dots
stack depth     61.400  at most 70 mm             ok
stack width      6.100  at most 6.4 mm            ok
stack height     8.683  at most 14 mm             ok

Strips, in mm. A level is from the stack's ceiling down to the strip's top face.
Dot  Pile   Cut to  Clamp to pin  Level   Rise   Drop  Dot height     Holds
1    left   53.500        46.500  0.376  0.176  0.758       0.720  110.4 mN
2    left   56.000        49.000  2.380  0.176  0.827       0.720  102.6 mN
3    left   58.500        51.500  4.453  0.176  0.912       0.720   95.9 mN
7    left   61.000        54.000  6.612  0.177  1.001       0.720   90.0 mN
4    right  53.500        46.500  0.376  0.176  0.758       0.720  110.4 mN
5    right  56.000        49.000  2.380  0.176  0.827       0.720  102.6 mN
6    right  58.500        51.500  4.453  0.176  0.912       0.720   95.9 mN
8    right  61.000        54.000  6.612  0.177  1.001       0.720   90.0 mN

From the side, not to scale: ### clamp, === strip, | pin, o dot.
                       1,4   2,5   3,6   7,8
------------------------o-----o-----o-----o-----
###=====================|=    |     |     |   53.500 mm
###===========================|=    |     |   56.000 mm
###=================================|=    |   58.500 mm
###=======================================|=  61.000 mm

Tolerance case       Weakest  Most strained
strips of       dots 7 and 8   dots 1 and 4
upper ceramic          0.240          0.240  mm
upper glue             0.005          0.015  mm
shim                   0.280          0.320  mm
lower glue             0.005          0.015  mm
lower ceramic          0.240          0.260  mm
width                  2.750          2.750  mm
clamp to pin          54.200         46.300  mm
upper modulus         58.900         58.900  GPa
shim modulus          19.800         24.200  GPa
lower modulus         58.900         65.100  GPa
d31                  288.000        352.000  pm/V
drive                232.800        247.200  V
rest height            0.620          0.720  mm
end stop               0.720          0.720  mm
