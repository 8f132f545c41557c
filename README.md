# Harbor of Wind Tides

A boat-moving contest for the terminal, in a lagoon where the wind makes the tide.
