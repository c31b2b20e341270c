floor Ground
# Four outside walls and a partition, each by its centre line and thickness, in millimetres.
wall 0 0 8000 0 200
wall 8000 0 8000 5000 200
wall 8000 5000 0 5000 200
wall 0 5000 0 0 200
wall 3000 0 3000 5000 100
# A label anywhere in each room, and a stair opening by two opposite corners.
room 1500 2500 Kitchen
room 5000 2500 Living room
void 6000 1000 7000 3000
