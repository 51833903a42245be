Directions, in the frame of the first antenna
From      To        Distance m  Azimuth  Elevation  Gain dBi  Note
repeater  west            3.00   -90.00       0.00      2.15
west      repeater        3.00    90.00       0.00      2.15

Coupling
Transmitter  From      To               MHz  Free space dB  Loss dB  Note
fire-tx      repeater  west      460.100000          35.25    47.50  measured
roads        west      repeater  461.100000          35.27    47.50  measured
bus          west      repeater  463.100000          35.30    47.50  measured
taxi         west      repeater  464.100000          35.32    47.50  measured

Receiver fire-rx on repeater, 465.093750 to 465.106250 MHz, up to order 3
       MHz  Order  Level dBm  Product                 Note
465.100000      3     -50.50  2*taxi - bus
465.100000      3     -53.50  2*bus - roads
465.100000      3     -76.98  roads + taxi - fire-tx
