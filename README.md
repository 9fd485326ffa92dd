# heatnet

Solves the steady flows, pressures and temperatures of a looped district heating network.
