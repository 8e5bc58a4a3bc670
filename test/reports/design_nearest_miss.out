No design passes. This one comes nearest.
FAIL: holding force.

Ceramic  0.300 mm PZT-5H, on each face
Shim     0.300 mm glass-epoxy
Strips   0.920 mm thick with glue, 2.800 mm wide
Length   54.000 mm from clamp to pin, on the shortest
Drive    280 V

Check            Worst  Limit                     Result  Where
dot height       0.713  at least 0.5 mm           ok      dots 1 and 4
holding force     63.7  at least 150 mN           FAILS   all dots
lowered dot     -0.110  at most 0 mm              ok      dots 1 and 4
ceramic strain   537.1  at most 600 microstrain   ok      dots 1 and 4
shim strain      270.8  at most 3000 microstrain  ok      dots 1 and 4
field            994.5  at most 1500 V/mm         ok      all dots
voltage          288.4  at most 300 V             ok      all dots
stack depth     68.900  at most 70 mm             ok
stack width      6.000  at most 6.4 mm            ok
stack height    10.656  at most 14 mm             ok

Strips, in mm. A level is from the stack's ceiling down to the strip's top face.
Dot  Pile   Cut to  Clamp to pin  Level   Rise   Drop  Dot height    Holds
1    left   61.000        54.000  0.675  0.475  0.856       0.713  64.5 mN
2    left   63.500        56.500  3.166  0.475  0.936       0.747  64.6 mN
3    left   66.000        59.000  5.736  0.474  1.019       0.750  64.2 mN
7    left   68.500        61.500  8.389  0.474  1.107       0.750  63.7 mN
4    right  61.000        54.000  0.675  0.475  0.856       0.713  64.5 mN
5    right  63.500        56.500  3.166  0.475  0.936       0.747  64.6 mN
6    right  66.000        59.000  5.736  0.474  1.019       0.750  64.2 mN
8    right  68.500        61.500  8.389  0.474  1.107       0.750  63.7 mN

From the side, not to scale: ### clamp, === strip, | pin, o dot.
                       1,4   2,5   3,6   7,8
------------------------o-----o-----o-----o-----
###=====================|=    |     |     |   61.000 mm
###===========================|=    |     |   63.500 mm
###=================================|=    |   66.000 mm
###=======================================|=  68.500 mm

Tolerance case       Weakest  Most strained
strips of       dots 7 and 8   dots 1 and 4
upper ceramic          0.310          0.290  mm
upper glue             0.010          0.010  mm
shim                   0.280          0.320  mm
lower glue             0.010          0.010  mm
lower ceramic          0.290          0.310  mm
width                  2.800          2.800  mm
clamp to pin          61.700         53.800  mm
upper modulus         58.900         58.900  GPa
shim modulus          22.000         22.000  GPa
lower modulus         58.900         65.100  GPa
d31                  288.000        352.000  pm/V
drive                271.600        288.400  V
rest height            0.300          0.400  mm
end stop               0.750          0.750  mm
