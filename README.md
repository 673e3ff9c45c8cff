# Circling the Visitor Garage
A library, called from C, that simulates drivers hunting for spaces in a hospital garage.
