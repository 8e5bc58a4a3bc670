Of the designs that pass, this has the least ceramic.
PASS: meets every limit in all 16,384 tolerance cases.

Ceramic  0.250 mm PZT-5H, on each face
Shim     0.300 mm glass-epoxy
Strips   0.820 mm thick with glue, 2.800 mm wide
Length   46.300 mm from clamp to pin, on the shortest
Drive    240 V

Check            Worst  Limit                     Result  Where
dot height       0.547  at least 0.5 mm           ok      dots 1 and 4
holding force     50.1  at least 50 mN            ok      dots 1 and 4
lowered dot     -0.010  at most 0 mm              ok      dots 1 and 4
ceramic strain   599.7  at most 600 microstrain   ok      dots 1 and 4
shim strain      309.7  at most 3000 microstrain  ok      dots 1 and 4
field           1030.0  at most 1500 V/mm         ok      all dots
voltage          247.2  at most 300 V             ok      all dots
stack depth     61.200  at most 70 mm             ok
stack width      6.100  at most 6.4 mm            ok
stack height     9.969  at most 14 mm             ok

Strips, in mm. A level is from the stack's ceiling down to the strip's top face.
Dot  Pile   Cut to  Clamp to pin  Level   Rise   Drop  Dot height    Holds
1    left   53.300        46.300  0.708  0.508  0.739       0.547  50.1 mN
2    left   55.800        48.800  3.025  0.508  0.820       0.564  51.1 mN
3    left   58.300        51.300  5.423  0.508  0.905       0.579  51.5 mN
7    left   60.800        53.800  7.905  0.507  0.994       0.591  51.4 mN
4    right  53.300        46.300  0.708  0.508  0.739       0.547  50.1 mN
5    right  55.800        48.800  3.025  0.508  0.820       0.564  51.1 mN
6    right  58.300        51.300  5.423  0.508  0.905       0.579  51.5 mN
8    right  60.800        53.800  7.905  0.507  0.994       0.591  51.4 mN

From the side, not to scale: ### clamp, === strip, | pin, o dot.
                       1,4   2,5   3,6   7,8
------------------------o-----o-----o-----o-----
###=====================|=    |     |     |   53.300 mm
###===========================|=    |     |   55.800 mm
###=================================|=    |   58.300 mm
###=======================================|=  60.800 mm

Tolerance case       Weakest  Most strained
strips of       dots 1 and 4   dots 1 and 4
upper ceramic          0.260          0.240  mm
upper glue             0.005          0.015  mm
shim                   0.280          0.320  mm
lower glue             0.005          0.015  mm
lower ceramic          0.240          0.260  mm
width                  2.750          2.750  mm
clamp to pin          46.100         46.100  mm
upper modulus         58.900         58.900  GPa
shim modulus          19.800         24.200  GPa
lower modulus         58.900         65.100  GPa
d31                  288.000        352.000  pm/V
drive                232.800        247.200  V
rest height            0.300          0.400  mm
end stop               0.720          0.720  mm
