Of the designs that pass, this has the least ceramic.
PASS: meets every limit in all 16,384 tolerance cases.

Ceramic  0.250 mm PZT-5H, on each face
Shim     0.200 mm glass-epoxy
Strips   0.720 mm thick with glue, 2.900 mm wide
Length   46.000 mm from clamp to pin, on the shortest
Drive    260 V

Check            Worst  Limit                     Result  Where
dot height       0.596  at least 0.5 mm           ok      dots 1 and 4
holding force     51.9  at least 50 mN            ok      dots 7 and 8
lowered dot     -0.119  at most 0 mm              ok      dots 1 and 4
ceramic strain   599.6  at most 600 microstrain   ok      dots 1 and 4
shim strain      299.3  at most 3000 microstrain  ok      dots 1 and 4
field           1115.9  at most 1500 V/mm         ok      all dots
voltage          267.8  at most 300 V             ok      all dots
stack depth     60.650  at most 70 mm             ok
stack width      6.300  at most 6.4 mm            ok
stack height    10.513  at most 14 mm             ok

Strips, in mm. A level is from the stack's ceiling down to the strip's top face.
Dot  Pile   Cut to  Clamp to pin  Level   Rise   Drop  Dot height    Holds
1    left   52.750        46.000  0.705  0.505  0.942       0.596  53.6 mN
2    left   55.250        48.500  3.122  0.505  1.046       0.611  53.3 mN
3    left   57.750        51.000  5.642  0.504  1.156       0.624  52.7 mN
7    left   60.250        53.500  8.272  0.504  1.271       0.634  51.9 mN
4    right  52.750        46.000  0.705  0.505  0.942       0.596  53.6 mN
5    right  55.250        48.500  3.122  0.505  1.046       0.611  53.3 mN
6    right  57.750        51.000  5.642  0.504  1.156       0.624  52.7 mN
8    right  60.250        53.500  8.272  0.504  1.271       0.634  51.9 mN

From the side, not to scale: ### clamp, === strip, | pin, o dot.
                       1,4   2,5   3,6   7,8
------------------------o-----o-----o-----o-----
###=====================|=    |     |     |   52.750 mm
###===========================|=    |     |   55.250 mm
###=================================|=    |   57.750 mm
###=======================================|=  60.250 mm

Tolerance case       Weakest  Most strained
strips of       dots 7 and 8   dots 1 and 4
upper ceramic          0.260          0.240  mm
upper glue             0.005          0.015  mm
shim                   0.180          0.220  mm
lower glue             0.005          0.015  mm
lower ceramic          0.240          0.260  mm
width                  2.850          2.850  mm
clamp to pin          53.700         45.800  mm
upper modulus         58.900         58.900  GPa
shim modulus          19.800         24.200  GPa
lower modulus         58.900         65.100  GPa
d31                  288.000        352.000  pm/V
drive                252.200        267.800  V
rest height            0.300          0.400  mm
end stop               0.720          0.720  mm
