# One crystal and a PLL feed four serial ports at awkward speeds.
crystal 25MHz

divide   prediv  bits=5 output=1MHz..25MHz
multiply pll     bits=9 factors=16..400 output=400MHz..1.6GHz
divide   post    bits=4 offset=1 output=20MHz..200MHz

port console  rate=115200 oversample=16 bits=6/12 tolerance=50ppm
port bootrom  rate=74880  oversample=16 bits=6/12 tolerance=50ppm
port midi     rate=31250  oversample=16 bits=6/12 tolerance=1%
port sensor   rate=10417  oversample=8  bits=6/12 tolerance=100ppm
