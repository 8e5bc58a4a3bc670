Of the designs that pass, this has the least ceramic.
PASS: meets every limit in all 8,192 tolerance cases.

Ceramic  0.250 mm PZT-5H, on each face
Shim     0.200 mm glass-epoxy
Strips   0.720 mm thick with glue, 2.800 mm wide
Length   44.500 mm from clamp to pin, on the shortest
Drive    260 V

Check            Worst  Limit                     Result  Where
dot height       0.576  at least 0.5 mm           ok      dots 1 and 4
holding force     50.4  at least 50 mN            ok      dots 7 and 8
lowered dot     -0.089  at most 0 mm              ok      dots 1 and 4
ceramic strain   598.5  at most 600 microstrain   ok      dots 1 and 4
shim strain      287.4  at most 3000 microstrain  ok      dots 1 and 4
field           1115.9  at most 1500 V/mm         ok      all dots
voltage          267.8  at most 300 V             ok      all dots
stack depth     59.400  at most 70 mm             ok
stack width      6.100  at most 6.4 mm            ok
stack height    10.311  at most 14 mm             ok

Strips, in mm. A level is from the stack's ceiling down to the strip's top face.
Dot  Pile   Cut to  Clamp to pin  Level   Rise   Drop  Dot height    Holds
1    left   51.500        44.500  0.712  0.512  0.890       0.576  51.5 mN
2    left   54.000        47.000  3.083  0.511  0.990       0.591  51.6 mN
3    left   56.500        49.500  5.554  0.511  1.097       0.603  51.1 mN
7    left   59.000        52.000  8.132  0.511  1.209       0.612  50.4 mN
4    right  51.500        44.500  0.712  0.512  0.890       0.576  51.5 mN
5    right  54.000        47.000  3.083  0.511  0.990       0.591  51.6 mN
6    right  56.500        49.500  5.554  0.511  1.097       0.603  51.1 mN
8    right  59.000        52.000  8.132  0.511  1.209       0.612  50.4 mN

From the side, not to scale: ### clamp, === strip, | pin, o dot.
                       1,4   2,5   3,6   7,8
------------------------o-----o-----o-----o-----
###=====================|=    |     |     |   51.500 mm
###===========================|=    |     |   54.000 mm
###=================================|=    |   56.500 mm
###=======================================|=  59.000 mm

Tolerance case        Weakest  Most strained
strips of        dots 7 and 8   dots 1 and 4
upper ceramic           0.260          0.240  mm
upper glue              0.005          0.015  mm
shim                    0.180          0.220  mm
lower glue              0.005          0.015  mm
lower ceramic           0.240          0.260  mm
width                   2.750          2.750  mm
clamp to pin           52.200         44.300  mm
ceramic modulus        58.900         58.900  GPa
shim modulus           19.800         24.200  GPa
d31                   288.000        352.000  pm/V
drive                 252.200        267.800  V
rest height             0.300          0.400  mm
end stop                0.720          0.720  mm
