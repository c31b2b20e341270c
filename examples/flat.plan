# A flat whose walls stop at its doors and windows.
floor Flat
wall 0 0 4500 0 300
wall 5450 0 10000 0 300
wall 10000 0 10000 8000 300
wall 10000 8000 8600 8000 300
wall 6200 8000 2800 8000 300
wall 1300 8000 0 8000 300
wall 0 8000 0 0 300
wall 4400 0 4400 1500 100
wall 4400 2260 4400 3500 100
wall 4400 4340 4400 8000 100
wall 5500 0 5500 1200 100
wall 5500 2040 5500 4500 100
wall 0 2500 4400 2500 100
wall 5500 3200 10000 3200 100
wall 0 4500 4400 4500 100
wall 4400 4500 4530 4500 100
wall 5370 4500 5500 4500 100
wall 3500 0 3500 1000 100
wall 3500 1000 3650 1000 100
wall 4250 1000 4400 1000 100
room 1500 1200 Bathroom
room 3950 500 Cupboard
room 4950 2500 Hall
room 2000 3500 Study
room 2000 6000 Bedroom
room 8000 1500 Bedroom 2
room 8000 4000 Kitchen
room 7000 6500 Living
# The front door, two windows and the inside doors. Each is as thick as its wall.
opening 4500 0 5450 0
opening 8600 8000 6200 8000
opening 2800 8000 1300 8000
opening 4400 1500 4400 2260
opening 4400 3500 4400 4340
opening 5500 1200 5500 2040
opening 4530 4500 5370 4500
opening 3650 1000 4250 1000
# The kitchen is open to the living room.
divider 5500 4500 5500 5600
divider 5500 5600 10000 5600
