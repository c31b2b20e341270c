# Two wings around a courtyard.
floor Ground
wall 0 0 12000 0 300
wall 12000 0 12000 10000 300
wall 12000 10000 0 10000 300
wall 0 10000 0 0 300
wall 4000 3000 8000 3000 300
wall 8000 3000 8000 7000 300
wall 8000 7000 4000 7000 300
wall 4000 7000 4000 3000 300
wall 5000 0 5000 3000 100
wall 5000 7000 5000 10000 100
room 2000 5000 West
room 10000 5000 East
outside 6000 5000
