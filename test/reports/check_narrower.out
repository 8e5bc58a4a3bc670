PASS: meets every limit in all 16,384 tolerance cases.

Ceramic  0.300 mm PZT-5H, on each face
Shim     0.200 mm brass
Strips   0.820 mm thick with glue, 2.600 mm wide
Length   52.000 mm from clamp to pin, on the shortest
Drive    280 V

Check            Worst  Limit                     Result  Where
dot height       0.588  at least 0.5 mm           ok      dots 1 and 4
holding force     51.8  at least 50 mN            ok      dots 7 and 8
lowered dot     -0.136  at most 0 mm              ok      dots 1 and 4
ceramic strain   557.7  at most 600 microstrain   ok      dots 1 and 4
shim strain      204.6  at most 1200 microstrain  ok      dots 1 and 4
field            994.5  at most 1500 V/mm         ok      all dots
voltage          288.4  at most 300 V             ok      all dots
stack depth     66.900  at most 70 mm             ok
stack width      5.700  at most 6.4 mm            ok
stack height    10.686  at most 14 mm             ok

Strips, in mm. A level is from the stack's ceiling down to the strip's top face.
Dot  Pile   Cut to  Clamp to pin  Level   Rise   Drop  Dot height    Holds
1    left   59.000        52.000  0.707  0.507  0.921       0.588  53.2 mN
2    left   61.500        54.500  3.190  0.507  1.011       0.602  53.0 mN
3    left   64.000        57.000  5.763  0.507  1.104       0.615  52.5 mN
7    left   66.500        59.500  8.429  0.507  1.202       0.625  51.8 mN
4    right  59.000        52.000  0.707  0.507  0.921       0.588  53.2 mN
5    right  61.500        54.500  3.190  0.507  1.011       0.602  53.0 mN
6    right  64.000        57.000  5.763  0.507  1.104       0.615  52.5 mN
8    right  66.500        59.500  8.429  0.507  1.202       0.625  51.8 mN

From the side, not to scale: ### clamp, === strip, | pin, o dot.
                       1,4   2,5   3,6   7,8
------------------------o-----o-----o-----o-----
###=====================|=    |     |     |   59.000 mm
###===========================|=    |     |   61.500 mm
###=================================|=    |   64.000 mm
###=======================================|=  66.500 mm

Tolerance case       Weakest  Most strained
strips of       dots 7 and 8   dots 1 and 4
upper ceramic          0.310          0.290  mm
upper glue             0.005          0.015  mm
shim                   0.195          0.205  mm
lower glue             0.005          0.005  mm
lower ceramic          0.290          0.310  mm
width                  2.550          2.550  mm
clamp to pin          59.700         51.800  mm
upper modulus         58.900         58.900  GPa
shim modulus          99.750        110.250  GPa
lower modulus         58.900         65.100  GPa
d31                  288.000        352.000  pm/V
drive                271.600        288.400  V
rest height            0.300          0.400  mm
end stop               0.720          0.720  mm

Order: cells 40, strips of each length 88
Ceramic: 0.300 mm PZT-5H, sheet 72.000 x 72.000 mm
  sheets 30, lanes per sheet 24, along
  lanes 1-176: 1 x 66.500
  lanes 177-352: 1 x 64.000
  lanes 353-528: 1 x 61.500
  lanes 529-704: 1 x 59.000
  buy 30 at 1900.00: 57000.00
Shim: 0.200 mm brass, sheet 300.000 x 150.000 mm
  sheets 2, lanes per sheet 52, along
  lanes 1-22: 4 x 66.500
  lanes 23-44: 4 x 64.000
  lanes 45-66: 4 x 61.500
  lanes 67-83: 5 x 59.000
  lane 84: 3 x 59.000
  buy 1 at 210.00: 210.00
Total: 57210.00, or 1430.25 a cell
