Towpath Pale Ale
================
Style             English Pale Ale
Type              All Grain
Brewer            Sam Cooper
Batch size        5.00 gal
Boil size         6.50 gal
Boil time         60 min
Efficiency        72.0%
Original gravity  1.052

Fermentables
  Name          Amount  Type   Yield    Color
  Maris Otter  9.00 lb  Grain  81.0%   3.0 °L
  Crystal 60   0.75 lb  Grain  74.0%  60.0 °L

Hops
  Name                 Amount  Use        Time  Alpha  Form
  Challenger          1.25 oz  Boil     60 min   7.5%  Pellet
  East Kent Goldings  1.00 oz  Dry Hop     4 d   5.0%  -

Yeast
  Name            Amount  Type  Form    Attenuation
  London Ale  4.23 fl oz  Ale   Liquid        75.0%

Mash
  Profile             Single infusion
  Grain temperature   68.0 °F
  Sparge temperature  168.1 °F

Mash steps
  Name        Type         Temperature    Time  Add water   Ramp
  Conversion  Infusion        152.1 °F  60 min   12.15 qt      -
  Mash out    Temperature     168.1 °F  10 min          -  8 min

Notes
  Let it condition for three weeks.

In the file, but not checked or shown: equipment.
