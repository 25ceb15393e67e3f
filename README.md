# Sailing target speed lookup

A UDP server that tells a yacht's deck displays her target speed, best steering angle and sail
choice, from her measured performance tables.
