garage,run,driver,bus,overtime,empty_travel,answer
NORTH,41,D7,N12,40,8.50,confirm
NORTH,52,D7,N12,20,5,confirm
NORTH,52,D9,N14,60,5,refuse
SOUTH,52,D21,S3,75,12,confirm
SOUTH,74,D7,S3,30,10,confirm
EAST,63,D30,E1,55,20,none
NORTH,85,D7,N12,90,15,confirm
