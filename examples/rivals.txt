# No setting of this PLL passes all four ports.
crystal 12MHz

multiply pll bits=4 factors=2..12 output=16MHz..100MHz

port link    rate=100000  oversample=16 bits=1/16 tolerance=0.1%
port camera  rate=1500000 oversample=16 bits=1/16 tolerance=1%
port modem   rate=921600  oversample=16 bits=1/16 tolerance=2%
port sensor  rate=74880   oversample=16 bits=1/16 tolerance=50ppm
