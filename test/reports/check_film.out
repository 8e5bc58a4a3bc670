FAIL: lowered dot.

Ceramic  0.015 mm film, on each face
Shim     0.035 mm steel
Strips   0.885 mm thick with glue, 2.800 mm wide
Length   52.000 mm from clamp to pin, on the shortest
Drive    280 V

Check             Worst  Limit                       Result  Where
dot height        0.600  at least 0.3 mm             ok      dots 1 and 4
holding force       0.2  at least 0.001 mN           ok      dots 7 and 8
lowered dot       0.002  at most 0 mm                FAILS   dots 1 and 4
ceramic strain   8913.4  at most 100000 microstrain  ok      dots 1 and 4
shim strain       624.6  at most 100000 microstrain  ok      all dots
field           18666.7  at most 30000 V/mm          ok      all dots
voltage           280.0  at most 300 V               ok      all dots
stack depth      66.500  at most 70 mm               ok
stack width       6.000  at most 6.4 mm              ok
stack height    243.616  at most 1000 mm             ok

Strips, in mm. A level is from the stack's ceiling down to the strip's top face.
Dot  Pile   Cut to  Clamp to pin    Level   Rise    Drop  Dot height   Holds
1    left   59.000        52.000    2.268  2.068  53.000       0.600  0.2 mN
2    left   61.500        54.500   59.335  2.142  55.500       0.630  0.2 mN
3    left   64.000        57.000  118.976  2.216  58.000       0.660  0.2 mN
7    left   66.500        59.500  181.191  2.290  60.500       0.693  0.2 mN
4    right  59.000        52.000    2.268  2.068  53.000       0.600  0.2 mN
5    right  61.500        54.500   59.335  2.142  55.500       0.630  0.2 mN
6    right  64.000        57.000  118.976  2.216  58.000       0.660  0.2 mN
8    right  66.500        59.500  181.191  2.290  60.500       0.693  0.2 mN

From the side, not to scale: ### clamp, === strip, | pin, o dot.
                       1,4   2,5   3,6   7,8
------------------------o-----o-----o-----o-----
###=====================|=    |     |     |   59.000 mm
###===========================|=    |     |   61.500 mm
###=================================|=    |   64.000 mm
###=======================================|=  66.500 mm

Tolerance case       Weakest  Most strained
strips of       dots 7 and 8   dots 1 and 4
upper ceramic          0.015          0.015  mm
upper glue             0.003          0.817  mm
shim                   0.009          0.023  mm
lower glue             0.003          0.003  mm
lower ceramic          0.015          0.015  mm
width                  2.800          2.800  mm
clamp to pin          59.500         52.000  mm
upper modulus          2.250          2.250  GPa
shim modulus         200.000        200.000  GPa
lower modulus          2.250          2.250  GPa
d31                  320.000        320.000  pm/V
drive                280.000        280.000  V
rest height            0.301          0.301  mm
end stop               0.750          0.750  mm
