PASS: meets every limit in all 16,384 tolerance cases.

Ceramic  0.300 mm PZT-5H, on each face
Shim     0.200 mm brass
Strips   0.820 mm thick with glue, 2.800 mm wide
Length   52.000 mm from clamp to pin, on the shortest
Drive    280 V

Check            Worst  Limit                     Result  Where
dot height       0.607  at least 0.5 mm           ok      dots 1 and 4
holding force     56.2  at least 50 mN            ok      dots 7 and 8
lowered dot     -0.136  at most 0 mm              ok      dots 1 and 4
ceramic strain   557.7  at most 600 microstrain   ok      dots 1 and 4
shim strain      204.6  at most 1200 microstrain  ok      dots 1 and 4
field            994.5  at most 1500 V/mm         ok      all dots
voltage          288.4  at most 300 V             ok      all dots
stack depth     66.500  at most 70 mm             ok
stack width      6.100  at most 6.4 mm            ok
stack height    10.584  at most 14 mm             ok

Strips, in mm. A level is from the stack's ceiling down to the strip's top face.
Dot  Pile   Cut to  Clamp to pin  Level   Rise   Drop  Dot height    Holds
1    left   58.600        52.000  0.698  0.498  0.906       0.607  57.6 mN
2    left   61.100        54.500  3.157  0.498  0.995       0.624  57.4 mN
3    left   63.600        57.000  5.705  0.498  1.087       0.641  56.9 mN
7    left   66.100        59.500  8.345  0.498  1.184       0.656  56.2 mN
4    right  58.600        52.000  0.698  0.498  0.906       0.607  57.6 mN
5    right  61.100        54.500  3.157  0.498  0.995       0.624  57.4 mN
6    right  63.600        57.000  5.705  0.498  1.087       0.641  56.9 mN
8    right  66.100        59.500  8.345  0.498  1.184       0.656  56.2 mN

From the side, not to scale: ### clamp, === strip, | pin, o dot.
                       1,4   2,5   3,6   7,8
------------------------o-----o-----o-----o-----
###=====================|=    |     |     |   58.600 mm
###===========================|=    |     |   61.100 mm
###=================================|=    |   63.600 mm
###=======================================|=  66.100 mm

Tolerance case       Weakest  Most strained
strips of       dots 7 and 8   dots 1 and 4
upper ceramic          0.310          0.290  mm
upper glue             0.005          0.015  mm
shim                   0.195          0.205  mm
lower glue             0.005          0.005  mm
lower ceramic          0.290          0.310  mm
width                  2.750          2.750  mm
clamp to pin          59.700         51.800  mm
upper modulus         58.900         58.900  GPa
shim modulus          99.750        110.250  GPa
lower modulus         58.900         65.100  GPa
d31                  288.000        352.000  pm/V
drive                271.600        288.400  V
rest height            0.300          0.400  mm
end stop               0.720          0.720  mm

Order: cells 3, strips of each length 7
Ceramic: 0.300 mm PZT-5H, sheet 30.850 x 67.300 mm
  sheets 6, lanes per sheet 10, across
  lanes 1-14: 1 x 66.100
  lanes 15-28: 1 x 63.600
  lanes 29-42: 1 x 61.100
  lanes 43-56: 1 x 58.600
  buy 2 at 100.03: 200.06
Shim: 0.200 mm brass, sheet 127.050 x 127.050 mm
  sheets 1, lanes per sheet 42, along
  lanes 1-7: 1 x 66.100, 1 x 58.600
  lanes 8-14: 1 x 63.600, 1 x 61.100
  buy 0 at 40.00: 0.00
Total: 200.06, or 66.69 a cell
