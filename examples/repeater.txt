Directions, in the frame of the first antenna
From      To        Distance m  Azimuth  Elevation  Gain dBi  Note
repeater  west            3.00   -90.00       0.00      2.15
west      repeater        3.00    90.00       0.00      2.15

Coupling
Transmitter  From      To               MHz  Free space dB  Loss dB  Note
fire-tx      repeater  west      460.100000          35.25    30.95
roads        west      repeater  461.100000          35.27    30.97
bus          west      repeater  463.100000          35.30    31.00
taxi         west      repeater  464.100000          35.32    31.02

Receiver fire-rx on repeater, 465.093750 to 465.106250 MHz, up to order 3
       MHz  Order  Level dBm  Product                 Note
465.100000      3      -0.97  2*bus - roads
465.100000      3      -1.05  2*taxi - bus
465.100000      3     -40.97  roads + taxi - fire-tx
