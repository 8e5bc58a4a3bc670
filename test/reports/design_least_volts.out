Of the designs that pass, this has the least voltage.
PASS: meets every limit in all 16,384 tolerance cases.

Ceramic  0.200 mm PZT-5H, on each face
Shim     0.300 mm glass-epoxy
Strips   0.720 mm thick with glue, 2.800 mm wide
Length   47.000 mm from clamp to pin, on the shortest
Drive    170 V

Check            Worst  Limit                     Result  Where
dot height       0.572  at least 0.5 mm           ok      dots 1 and 4
holding force     30.6  at least 30 mN            ok      dots 1 and 4
lowered dot     -0.004  at most 0 mm              ok      dots 1 and 4
ceramic strain   530.1  at most 600 microstrain   ok      dots 1 and 4
shim strain      281.3  at most 3000 microstrain  ok      dots 1 and 4
field            921.6  at most 1500 V/mm         ok      all dots
voltage          175.1  at most 300 V             ok      all dots
stack depth     61.900  at most 70 mm             ok
stack width      6.100  at most 6.4 mm            ok
stack height     9.697  at most 14 mm             ok

Strips, in mm. A level is from the stack's ceiling down to the strip's top face.
Dot  Pile   Cut to  Clamp to pin  Level   Rise   Drop  Dot height    Holds
1    left   54.000        47.000  0.708  0.508  0.768       0.572  30.6 mN
2    left   56.500        49.500  2.954  0.508  0.851       0.594  31.2 mN
3    left   59.000        52.000  5.282  0.507  0.938       0.615  31.4 mN
7    left   61.500        54.500  7.697  0.507  1.030       0.636  31.3 mN
4    right  54.000        47.000  0.708  0.508  0.768       0.572  30.6 mN
5    right  56.500        49.500  2.954  0.508  0.851       0.594  31.2 mN
6    right  59.000        52.000  5.282  0.507  0.938       0.615  31.4 mN
8    right  61.500        54.500  7.697  0.507  1.030       0.636  31.3 mN

From the side, not to scale: ### clamp, === strip, | pin, o dot.
                       1,4   2,5   3,6   7,8
------------------------o-----o-----o-----o-----
###=====================|=    |     |     |   54.000 mm
###===========================|=    |     |   56.500 mm
###=================================|=    |   59.000 mm
###=======================================|=  61.500 mm

Tolerance case       Weakest  Most strained
strips of       dots 1 and 4   dots 1 and 4
upper ceramic          0.210          0.190  mm
upper glue             0.005          0.015  mm
shim                   0.280          0.320  mm
lower glue             0.005          0.015  mm
lower ceramic          0.190          0.210  mm
width                  2.750          2.750  mm
clamp to pin          46.800         46.800  mm
upper modulus         58.900         58.900  GPa
shim modulus          19.800         24.200  GPa
lower modulus         58.900         65.100  GPa
d31                  288.000        352.000  pm/V
drive                164.900        175.100  V
rest height            0.300          0.400  mm
end stop               0.720          0.720  mm
