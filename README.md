# Bat Activity by Weather

Draws a wind and temperature heat map of bat passes per listening hour, and outlines the cheapest conditions in which to pause a turbine.
