Directions, in the frame of the first antenna
From  To    Distance m  Azimuth  Elevation  Gain dBi  Note
link  side        4.63  -167.07     -64.65    -18.00
link  top         6.32   164.06      66.81    -18.00
side  link        4.63  -149.04      59.75     -5.36
side  top        10.07   -90.00      83.16    -18.40  in null
top   link        6.32   180.00     -71.57     -6.85
top   side       10.07    90.00     -83.16    -12.40  in null

Coupling
Transmitter  From  To           MHz  Free space dB  Loss dB  Note
pager        link  side  153.000000          29.45    52.81  near field
pager        link  top   153.000000          32.16    57.01  near field
police       side  link  155.000000          29.57    52.93  near field
police       side  top   155.000000          36.32    40.00  null cap, from 67.11; near field
roads        side  link  156.000000          29.62    52.98  near field
roads        side  top   156.000000          36.37    40.00  null cap, from 67.16; near field

Receiver fire on top, 153.993750 to 154.006250 MHz, up to order 5
       MHz  Order  Level dBm  Product                 Note
154.000000      3     -97.00  2*police - roads
154.000000      3    -104.99  pager + roads - police
