Of the designs that pass, this has the least stack depth.
PASS: meets every limit in all 16,384 tolerance cases.

Ceramic  0.250 mm PZT-5H, on each face
Shim     0.100 mm brass
Strips   0.620 mm thick with glue, 2.800 mm wide
Length   40.000 mm from clamp to pin, on the shortest
Drive    220 V

Check            Worst  Limit                     Result  Where
dot height       0.582  at least 0.5 mm           ok      dots 1 and 4
holding force     33.5  at least 30 mN            ok      dots 1 and 4
lowered dot     -0.005  at most 0 mm              ok      dots 1 and 4
ceramic strain   585.0  at most 600 microstrain   ok      dots 1 and 4
shim strain      206.4  at most 1200 microstrain  ok      dots 1 and 4
field            944.2  at most 1500 V/mm         ok      all dots
voltage          226.6  at most 300 V             ok      all dots
stack depth     54.900  at most 70 mm             ok
stack width      6.100  at most 6.4 mm            ok
stack height     9.208  at most 14 mm             ok

Strips, in mm. A level is from the stack's ceiling down to the strip's top face.
Dot  Pile   Cut to  Clamp to pin  Level   Rise   Drop  Dot height    Holds
1    left   47.000        40.000  0.713  0.513  0.739       0.582  33.5 mN
2    left   49.500        42.500  2.819  0.512  0.832       0.609  34.4 mN
3    left   52.000        45.000  5.018  0.512  0.932       0.636  34.8 mN
7    left   54.500        47.500  7.316  0.511  1.037       0.663  34.7 mN
4    right  47.000        40.000  0.713  0.513  0.739       0.582  33.5 mN
5    right  49.500        42.500  2.819  0.512  0.832       0.609  34.4 mN
6    right  52.000        45.000  5.018  0.512  0.932       0.636  34.8 mN
8    right  54.500        47.500  7.316  0.511  1.037       0.663  34.7 mN

From the side, not to scale: ### clamp, === strip, | pin, o dot.
                       1,4   2,5   3,6   7,8
------------------------o-----o-----o-----o-----
###=====================|=    |     |     |   47.000 mm
###===========================|=    |     |   49.500 mm
###=================================|=    |   52.000 mm
###=======================================|=  54.500 mm

Tolerance case       Weakest  Most strained
strips of       dots 1 and 4   dots 1 and 4
upper ceramic          0.260          0.240  mm
upper glue             0.005          0.015  mm
shim                   0.095          0.105  mm
lower glue             0.005          0.015  mm
lower ceramic          0.240          0.260  mm
width                  2.750          2.850  mm
clamp to pin          39.800         39.800  mm
upper modulus         58.900         58.900  GPa
shim modulus          99.750        110.250  GPa
lower modulus         58.900         65.100  GPa
d31                  288.000        352.000  pm/V
drive                213.400        226.600  V
rest height            0.300          0.400  mm
end stop               0.720          0.720  mm
