Verdicts, up to order 3
Receiver  Products  Total dBm  Limit dBm  Margin dB  More filter dB  Verdict  Note
fire-rx          3       2.00    -119.00    -121.00              41  fail     default intercept

Receiver fire-rx, with one transmitter off
Transmitter  Products  Total dBm  Verdict
bus                 1     -40.97  fail
roads               1      -1.05  fail
taxi                1      -0.97  fail
fire-tx             2       2.00  fail
