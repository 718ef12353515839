run,start,end,from,to
41,06:00,09:30,central,airport
52,06:30,10:00,harbor,central
63,07:00,11:00,central,harbor
74,09:45,13:00,central,central
85,14:00,18:00,airport,harbor
