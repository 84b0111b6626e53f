major: 1 2 3 4 5 6 7, major key
natural minor: 1 2 b3 4 5 b6 b7, minor key
harmonic minor: 1 2 b3 4 5 b6 7, minor key
melodic minor: 1 2 b3 4 5 6 7, down b7 b6 5 4 b3 2 1, minor key
major arpeggio: 1 3 5, major key
minor arpeggio: 1 b3 5, minor key
dominant seventh: 1 3 5 b7, mixolydian key
diminished seventh: 1 b3 b5 bb7
chromatic: 1 b2 2 b3 3 4 #4 5 b6 6 b7 7
