Of the designs that pass, this has the least stack height.
PASS: meets every limit in all 16,384 tolerance cases.

Ceramic  0.250 mm PZT-5H, on each face
Shim     0.100 mm brass
Strips   0.620 mm thick with glue, 2.800 mm wide
Length   41.000 mm from clamp to pin, on the shortest
Drive    210 V

Check            Worst  Limit                     Result  Where
dot height       0.573  at least 0.5 mm           ok      dots 1 and 4
holding force     31.1  at least 30 mN            ok      dots 1 and 4
lowered dot     -0.006  at most 0 mm              ok      dots 1 and 4
ceramic strain   557.7  at most 600 microstrain   ok      dots 1 and 4
shim strain      196.8  at most 1200 microstrain  ok      dots 1 and 4
field            901.3  at most 1500 V/mm         ok      all dots
voltage          216.3  at most 300 V             ok      all dots
stack depth     55.900  at most 70 mm             ok
stack width      6.100  at most 6.4 mm            ok
stack height     9.201  at most 14 mm             ok

Strips, in mm. A level is from the stack's ceiling down to the strip's top face.
Dot  Pile   Cut to  Clamp to pin  Level   Rise   Drop  Dot height    Holds
1    left   48.000        41.000  0.712  0.512  0.741       0.573  31.1 mN
2    left   50.500        43.500  2.819  0.511  0.833       0.597  31.9 mN
3    left   53.000        46.000  5.018  0.511  0.930       0.622  32.2 mN
7    left   55.500        48.500  7.313  0.510  1.033       0.646  32.1 mN
4    right  48.000        41.000  0.712  0.512  0.741       0.573  31.1 mN
5    right  50.500        43.500  2.819  0.511  0.833       0.597  31.9 mN
6    right  53.000        46.000  5.018  0.511  0.930       0.622  32.2 mN
8    right  55.500        48.500  7.313  0.510  1.033       0.646  32.1 mN

From the side, not to scale: ### clamp, === strip, | pin, o dot.
                       1,4   2,5   3,6   7,8
------------------------o-----o-----o-----o-----
###=====================|=    |     |     |   48.000 mm
###===========================|=    |     |   50.500 mm
###=================================|=    |   53.000 mm
###=======================================|=  55.500 mm

Tolerance case       Weakest  Most strained
strips of       dots 1 and 4   dots 1 and 4
upper ceramic          0.260          0.240  mm
upper glue             0.005          0.015  mm
shim                   0.095          0.105  mm
lower glue             0.005          0.015  mm
lower ceramic          0.240          0.260  mm
width                  2.750          2.750  mm
clamp to pin          40.800         40.800  mm
upper modulus         58.900         58.900  GPa
shim modulus          99.750        110.250  GPa
lower modulus         58.900         65.100  GPa
d31                  288.000        352.000  pm/V
drive                203.700        216.300  V
rest height            0.300          0.400  mm
end stop               0.720          0.720  mm
